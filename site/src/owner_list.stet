// A promise's owners, in the order that they held it.
import avatar { Avatar }
import calls
import icons { Icon }
import widgets/dialog
import widgets/menus
import ../../share/days { Span }
import ../../share/segments
import ../../src/owners
import ../../src/promise_view { PromiseView, ShownAssignment }
import ./owner_forms { AssignDialog, ChangeDatesDialog, HandOverDialog }

pub view OwnerList(promise: PromiseView) {
  var assigning: Span? = none

  <section class="owners">
    <header>
      <h2>"Owners"</h2>
      if promise.may_change {
        <button class="small" on.click={@assigning = suggested_days(promise)}>
          "Assign an owner"
        </button>
      }
    </header>
    if promise.assignments.is_empty() { <p class="empty">"Nobody has been assigned yet."</p> }
    <ul class="list">
      for shown in promise.assignments key shown.assignment.id {
        <OwnerRow promise={promise} shown={shown}/>
      }
    </ul>
    if @assigning is some(suggested) {
      <AssignDialog
        promise_id={promise.id}
        title={promise.description.title}
        suggested={suggested}
        on.close={@assigning = none}
      />
    }
  </section>
}

// The latest days that have no owner, or else the whole term.
fn suggested_days(promise: PromiseView) -> Span {
  ownerless =
    promise.segments.last_where(segment => segment.owners.is_empty()) else return promise.term
  segments.vacancy_around(promise.segments, ownerless.span)
}

type Task = hand_over | change_dates

view OwnerRow(promise: PromiseView, shown: ShownAssignment) {
  live decision = calls.deciding_on(shown.assignment)
  live summary = "{shown.owner.name}, {shown.assignment.span.text()}"
  var open: Task? = none

  action remove() {
    skip if running

    detail = "Days that nobody else holds will have no owner."
    if await dialog.confirm(
      "Remove {@summary}?",
      detail: detail,
      accept: "Remove",
      is_destructive: true,
    ) {
      await Server.owners.remove(promise.id, @decision.seen)
    }
  }

  <li>
    <Avatar name={shown.owner.name}/>
    <div><strong>{shown.owner.text()}</strong><small>{shown.assignment.span.text()}</small></div>
    if promise.may_change {
      <menus.Menu class="ghost icon" aria-label="Change {@summary}">
        view label() { <Icon name={icons.ellipsis}/> }
        <menus.MenuItem on.click={@open = :hand_over}>"Hand over…"</menus.MenuItem>
        <menus.MenuItem on.click={@open = :change_dates}>"Change dates…"</menus.MenuItem>
        <menus.MenuItem on.click={remove()}>"Remove…"</menus.MenuItem>
      </menus.Menu>
    }
    match @open {
      some(:hand_over) => <HandOverDialog
        promise_id={promise.id}
        shown={shown}
        today={promise.today}
        on.close={@open = none}
      />
      some(:change_dates) => <ChangeDatesDialog
        promise_id={promise.id}
        shown={shown}
        on.close={@open = none}
      />
      none => {}
    }
  </li>
}
