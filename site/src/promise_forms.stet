// The forms in which an administrator describes a promise.
import calls
import editing { Draft }
import router
import text_search
import widgets/combobox
import widgets/dialog
import ../../share/days { Dates }
import ../../share/schedules { Rhythm, Schedule }
import ../../src/promise_view { PromiseView }
import ../../src/promises { Contents, Details }
import ../../src/records { Title }
import ./layout { Field, FormButtons }

pub view NewPromiseDialog(on.close) {
  var draft = Draft<Details>.blank()
    .preset((edit new) => new.schedule.set(Schedule { rhythm: :monthly, grace: 5 }))

  <dialog.AlertDialog class="roomy" aria-label="Add a promise" on.close={on.close()}>
    <h2>"Add a promise"</h2>
    <form
      edits={edit @draft}
      key="new"
      on.submit={
        id = await Server.promises.add(form)
        router.push("/promises/{id}")
      }
    >
      <PromiseFields details={edit @draft}/>
      <FormButtons accept="Add" on.cancel={on.close()}/>
    </form>
  </dialog.AlertDialog>
}

// The buttons with which an administrator edits or deletes a promise.
pub view PromiseButtons(promise: PromiseView) {
  live details = Details {
    description: promise.description,
    term: promise.term.dates(),
    schedule: promise.schedule,
  }

  live decision = calls.deciding_on(Contents {
    details: @details,
    assignments: promise.assignments.map(shown => shown.assignment),
  })

  var is_editing = false

  action delete() {
    skip if running

    question = "Delete “{promise.description.title}”?"
    if await dialog.confirm(
      question,
      detail: "Its owners and its gaps go with it.",
      accept: "Delete it",
      is_destructive: true,
    ) {
      await Server.promises.delete(promise.id, @decision.seen)
      router.push("/")
    }
  }

  if promise.statements.is_empty() {
    <button class="ghost" on.click={delete()}>"Delete"</button>
  }
  <button on.click={@is_editing = true}>"Edit"</button>
  if @is_editing {
    <EditPromiseDialog id={promise.id} details={@details} on.close={@is_editing = false}/>
  }
}

view EditPromiseDialog(id: Text, details: Details, on.close) {
  var draft = Draft.of(details)

  <dialog.AlertDialog class="roomy" aria-label="Edit this promise" on.close={on.close()}>
    <h2>"Edit this promise"</h2>
    <form
      edits={edit @draft}
      key={id}
      on.submit={
        await Server.promises.change(id, form)
        await on.close()
      }
    >
      <PromiseFields details={edit @draft}/>
      <FormButtons accept="Save" on.cancel={on.close()}/>
    </form>
  </dialog.AlertDialog>
}

view PromiseFields(edit details: Draft<Details>) {
  <Field
    label="What's promised"
    value={edit @details.description.title}
    placeholder="Keep the site insured"
    required
    autofocus
  />
  <div class="fields">
    <ContractField contract={edit @details.description.contract}/>
    <Field label="Clause" value={edit @details.description.clause} placeholder="Optional"/>
  </div>
  <label>
    "What the contract says"
    <textarea value={edit @details.description.wording} placeholder="Optional"></textarea>
  </label>
  <DateFields dates={edit @details.term}/>
  <ScheduleFields schedule={edit @details.schedule}/>
}

view ScheduleFields(edit schedule: Draft<Schedule>) {
  <div class="fields">
    <div>
      <label>
        "Check-in rhythm"
        <select value={edit @schedule.rhythm}>
          for rhythm in Rhythm.all { <option value={rhythm.name}>{rhythm.label}</option> }
        </select>
      </label>
    </div>
    <Field label="Days of grace" inputmode="numeric" value={edit @schedule.grace} required/>
  </div>
  <small class="muted">
    "Check-ins fall due when each period ends, and are overdue after the grace."
  </small>
}

view ContractField(edit contract: Draft<Title>) {
  live known = Server.promises.contracts()
  live typed = @contract.text()

  <div class="picker">
    <label for="contract">"Contract"</label>
    <combobox.Combobox
      id="contract"
      text={@typed}
      options={(@known else []).filter(
        name => name != @typed and text_search.contains(name, @typed)
      )}
      no_options=""
      required
      form-part={edit @contract}
      on.input={editing.enter(edit @contract, value)}
      on.pick={editing.enter(edit @contract, value)}
    >
      view row(name) { {name} }
    </combobox.Combobox>
  </div>
}

pub view DateFields(edit dates: Draft<Dates>) {
  <div class="fields">
    <Field label="First day" type="date" value={edit @dates.first} required/>
    <Field label="Last day" type="date" value={edit @dates.last}/>
  </div>
  <small class="muted">"Both days count. Leave the last day blank if there's no end date."</small>
}
