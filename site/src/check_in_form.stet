// The dialog in which an owner says that a promise was kept, broken or unknown.
import calls
import time { Date }
import widgets/dialog
import widgets/toasts
import ../../share/days { Span }
import ../../share/segments { Kind }
import ../../src/duties { Duty }
import ../../src/statements
import ./drawing { KindLabel }
import ./layout { Field, FormButtons }

// `suggested` is the days that the form starts with. No verdict is chosen for the owner.
pub view CheckInDialog(duty: Duty, suggested: Span, on.close) {
  live decision = calls.deciding_on(duty.description)
  var has_note = false

  action escape() {
    skip if running

    if @has_note {
      is_discarded = await dialog.confirm(
        "Discard your note?",
        accept: "Discard it",
        decline: "Keep it",
        is_destructive: true,
      )
      if not is_discarded { return }
    }

    await on.close()
  }

  <dialog.AlertDialog class="roomy" aria-label="Check in" on.close={escape()}>
    <hgroup>
      <h2>{duty.description.title}</h2>
      <p>"You can speak for {days.list_text(duty.held)}."</p>
    </hgroup>
    if not duty.description.wording.is_blank() {
      <blockquote class="prose">{duty.description.wording}</blockquote>
    }
    <form
      key="{duty.promise_id} {suggested.first}"
      on.submit={
        _ = await Server.statements.make(duty.promise_id, @decision.seen, form)
        toasts.show("Your statement is on the record.", kind: :success)
        await on.close()
      }
    >
      <div class="fields">
        <Field
          label="First day"
          name="first"
          type="date"
          value={Date.from_day_number(suggested.first)}
          required
        />
        <Field
          label="Last day"
          name="last"
          type="date"
          value={Date.from_day_number(suggested.last)}
          required
        />
      </div>
      <fieldset name="verdict" class="verdicts">
        <legend>"On every one of those days, the promise was"</legend>
        <Verdict kind={:kept} meaning="I can answer for it."/>
        <Verdict kind={:broken} meaning="You can't take this back."/>
        <Verdict kind={:unknown} meaning="I can't say either way."/>
      </fieldset>
      <label>
        "Note"
        <textarea
          name="note"
          placeholder="Optional: how you know, or what went wrong"
          on.input={@has_note = not value.is_blank()}
        ></textarea>
      </label>
      <small class="muted">"This goes on the record in your name, and can't be edited."</small>
      <FormButtons accept="Put on the record" on.cancel={on.close()}/>
    </form>
  </dialog.AlertDialog>
}

view Verdict(kind: Kind, meaning: Str) {
  <label>
    <input type="radio" name="verdict" value={kind.name} aria-label={kind.label} required/>
    <span><KindLabel kind={kind}/><small>{meaning}</small></span>
  </label>
}

// The oldest days that are waiting for the owner, or else the last day that they held.
pub fn suggested_days(duty: Duty) -> Span? {
  last_day = (try duty.held.last()).last
  duty.unanswered.first() else Span { first: last_day, last: last_day }
}
