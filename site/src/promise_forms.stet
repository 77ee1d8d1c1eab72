// The forms in which an administrator describes a promise.
import editing { Draft }
import router
import widgets/dialog
import ../../share/days { Dates }
import ../../src/promises { Details }
import ./layout { Field, FormButtons }

pub view NewPromiseDialog(on.close) {
  var draft = Draft<Details>.blank()

  <dialog.AlertDialog aria-label="Add a promise" on.close={on.close()}>
    <h2>"Add a promise"</h2>
    <form
      edits={edit @draft}
      key="new"
      on.submit={
        id = await Server.promises.add(form)
        router.push("/promises/{id}")
      }
    >
      <PromiseFields details={edit @draft}/>
      <FormButtons accept="Add" on.cancel={on.close()}/>
    </form>
  </dialog.AlertDialog>
}

view PromiseFields(edit details: Draft<Details>) {
  <Field
    label="What's promised"
    value={edit @details.description.title}
    placeholder="Keep the site insured"
    required
    autofocus
  />
  <div class="fields">
    <Field label="Contract" value={edit @details.description.contract} required/>
    <Field label="Clause" value={edit @details.description.clause} placeholder="Optional"/>
  </div>
  <label>
    "What the contract says"
    <textarea value={edit @details.description.wording} placeholder="Optional"></textarea>
  </label>
  <DateFields dates={edit @details.term}/>
}

pub view DateFields(edit dates: Draft<Dates>) {
  <div class="fields">
    <Field label="First day" type="date" value={edit @dates.first} required/>
    <Field label="Last day" type="date" value={edit @dates.last}/>
  </div>
  <small class="muted">"Both days count. Leave the last day blank if there's no end date."</small>
}
