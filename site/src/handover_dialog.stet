// The dialog in which an administrator hands over all of a person's promises. They choose who and
// when, and then confirm the list of what will move.
import calls
import time { Date }
import widgets/dialog
import widgets/toasts
import ../../share/days { Day }
import ../../src/handovers { Plan }
import ../../src/people { Account }
import ./layout { Field, FormButtons }
import ./owner_forms { OwnerPicker }

data Choice { new_owner: Account, first_day: Date }

pub view HandOverAllDialog(old_owner: Account, everyone: [Account], today: Day, on.close) {
  var choice: Choice? = none

  fn choose(owner_id: Text, first_day: Date) {
    new_owner = everyone.first_where(account => account.id == owner_id)
      else fail calls.invalid("Choose an owner from the list.")
    @choice = Choice { new_owner, first_day }
  }

  fn go_back() {
    @choice = none
    Window.focus("owner")
  }

  <dialog.AlertDialog class="roomy" aria-label="Hand over promises" on.close={on.close()}>
    <h2>"Hand over {old_owner.name}'s promises"</h2>
    // This is only hidden, so that Back finds it as it was left.
    <form key={old_owner.id} hidden={@choice is not none} on.submit={choose(form)}>
      <OwnerPicker label="New owner"/>
      <Field
        label="Their first day"
        name="first_day"
        type="date"
        value={Date.from_day_number(today)}
        required
      />
      <small class="muted">
        "It may be in the past. {old_owner.name} keeps every day before it."
      </small>
      <FormButtons accept="Show what will move" on.cancel={on.close()}/>
    </form>
    if @choice is some(chosen) {
      <Preview old_owner={old_owner} choice={chosen} on.back={go_back()} on.close={on.close()}/>
    }
  </dialog.AlertDialog>
}

view Preview(old_owner: Account, choice: Choice, on.back, on.close) {
  live plan = Server.handovers.plan(old_owner.id, choice.first_day)

  if @plan is some(shown) {
    <Confirmation
      old_owner={old_owner}
      choice={choice}
      plan={shown}
      on.back={on.back()}
      on.close={on.close()}
    />
  } else {
    <p role="status">{@plan.failure?.message else "Finding their promises…"}</p>
    <footer><button type="button" on.click={on.back()}>"Back"</button></footer>
  }
}

// This isn't drawn until the list has come, so that its coming isn't taken for a change to it.
view Confirmation(old_owner: Account, choice: Choice, plan: Plan, on.back, on.close) {
  live decision = calls.deciding_on(plan.digest)
  live count = plan.moves.size.with_noun("promise", "promises")
  live since = days.day_text(choice.first_day.day_number())

  <form
    class="handover"
    on.submit={
      done = "{@count} went to {choice.new_owner.name}."
      await Server.handovers.hand_over(
        old_owner.id, choice.new_owner.id, choice.first_day, @decision.seen,
      )
      toasts.show(done, kind: :success)
      await on.close()
    }
  >
    if plan.moves.is_empty() {
      <p class="empty">
        "{old_owner.name} holds no promise from {@since} on, so there's nothing to move."
      </p>
    } else {
      <p>"From {@since}, {choice.new_owner.name} takes over these days of {@count}."</p>
      <ul class="list moves" tabindex="0" autofocus aria-label="What will move">
        for move in plan.moves {
          <li>
            <div><strong>{move.title}</strong><small>{move.contract}</small></div>
            <span>{days.list_text(move.spans)}</span>
          </li>
        }
      </ul>
    }
    <footer>
      <button type="button" on.click={on.close()}>"Cancel"</button>
      <button type="button" on.click={on.back()}>"Back"</button>
      <button class="primary" disabled={plan.moves.is_empty()}>"Hand over"</button>
    </footer>
  </form>
}
