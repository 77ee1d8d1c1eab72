// The dialogs in which an administrator decides who owns a promise.
import calls
import editing { Draft }
import text_search
import time { Date }
import widgets/combobox { Option }
import widgets/dialog
import ../../share/days { Day, Span }
import ../../src/owners
import ../../src/people
import ../../src/promise_view { ShownAssignment }
import ./layout { Field, FormButtons }
import ./promise_forms { DateFields }

// `suggested` is the days that the form starts with.
pub view AssignDialog(promise_id: Text, title: Str, suggested: Span, on.close) {
  live dates = suggested.dates()

  <dialog.AlertDialog aria-label="Assign an owner" on.close={on.close()}>
    <hgroup><h2>"Assign an owner"</h2><p>{title}</p></hgroup>
    // allow(unchecked-edit): the dates are only a suggestion for a new assignment.
    <form
      on.submit={
        await Server.owners.assign(promise_id, form)
        await on.close()
      }
    >
      <OwnerPicker label="Owner"/>
      <div class="fields">
        <Field label="First day" name="first" type="date" value={@dates.first} required/>
        <Field label="Last day" name="last" type="date" value={@dates.last}/>
      </div>
      <small class="muted">
        "Both days count. Leave the last day blank if there's no end date."
      </small>
      <FormButtons accept="Assign" on.cancel={on.close()}/>
    </form>
  </dialog.AlertDialog>
}

pub view ChangeDatesDialog(promise_id: Text, shown: ShownAssignment, on.close) {
  var draft = Draft.of(shown.assignment.span.dates())

  <dialog.AlertDialog aria-label="Change dates" on.close={on.close()}>
    <h2>"Change {shown.owner.name}'s dates"</h2>
    <form
      edits={edit @draft}
      key={shown.assignment.id}
      on.submit={
        await Server.owners.change_dates(promise_id, shown.assignment.id, form)
        await on.close()
      }
    >
      <DateFields dates={edit @draft}/>
      <FormButtons accept="Save" on.cancel={on.close()}/>
    </form>
  </dialog.AlertDialog>
}

pub view HandOverDialog(promise_id: Text, shown: ShownAssignment, today: Day, on.close) {
  live decision = calls.deciding_on(shown.assignment)
  live held = shown.assignment.span
  live suggested = if @held.split_at(today) is none {
    none
  } else {
    some(Date.from_day_number(today))
  }

  <dialog.AlertDialog aria-label="Hand over" on.close={on.close()}>
    <hgroup>
      <h2>"Hand over from {shown.owner.name}"</h2>
      <p>"Their assignment is for {@held.text()}."</p>
    </hgroup>
    <form
      on.submit={
        await Server.owners.hand_over(promise_id, @decision.seen, form)
        await on.close()
      }
    >
      <OwnerPicker label="New owner"/>
      <Field label="Their first day" name="first_day" type="date" value={@suggested} required/>
      <small class="muted">
        "{shown.owner.name} keeps every day before that, so none falls between them."
      </small>
      <FormButtons accept="Hand over" on.cancel={on.close()}/>
    </form>
  </dialog.AlertDialog>
}

// The address is shown since an earlier release let two people have the same name.
pub view OwnerPicker(label: Str) {
  live everyone = Server.people.list()
  var typed = ""
  live options = @everyone.map(accounts => {
    accounts
      .filter(account => not account.is_disabled)
      .map(account => Option { value: account.id, label: "{account.name} ({account.email})" })
      .filter(option => text_search.contains(option.label, @typed))
  })

  <div class="picker">
    <label for="owner">{label}</label>
    <combobox.SearchableSelect
      id="owner"
      name="owner_id"
      options={@options}
      mode={:auto_highlight}
      no_options="Nobody matches. You can invite them on the People screen."
      placeholder="Type a name"
      required
      on.search={@typed = value}
    />
  </div>
}
