// The dialogs in which an administrator invites or renames someone.
import editing { Draft }
import widgets/dialog
import ../../src/people { Account }
import ../../src/roles { Role }
import ./layout { Field, FormButtons }

pub table role_label(role: Role) -> Str {
  :owner         => "Owner"
  :administrator => "Administrator"
}

pub view InviteDialog(on.close) {
  <dialog.AlertDialog aria-label="Invite someone" on.close={on.close()}>
    <hgroup>
      <h2>"Invite someone"</h2>
      <p>
        "They're mailed a link to choose a password. You can assign them promises straight away."
      </p>
    </hgroup>
    <form
      on.submit={
        await Server.people.invite(form)
        await on.close()
      }
    >
      <Field label="Their name" name="name" required autofocus autocomplete="off"/>
      <Field label="Their email" name="email" type="email" required autocomplete="off"/>
      <label>
        "Their role"
        <select name="role">
          for role in Role.all { <option value={role}>{role_label(role)}</option> }
        </select>
      </label>
      <small class="muted">
        "An administrator can demote or sign out any other, including you."
      </small>
      <FormButtons accept="Invite" on.cancel={on.close()}/>
    </form>
  </dialog.AlertDialog>
}

pub view RenameDialog(account: Account, on.close) {
  var draft = Draft.of(account.name)

  <dialog.AlertDialog aria-label="Rename" on.close={on.close()}>
    <hgroup><h2>"Rename"</h2><p>{account.email}</p></hgroup>
    <form
      edits={edit @draft}
      key={account.id}
      on.submit={
        await Server.people.rename(account.id, form)
        await on.close()
      }
    >
      <Field label="Their name" value={edit @draft} required autofocus/>
      <small class="muted">"Their earlier statements will show this name too."</small>
      <FormButtons accept="Save" on.cancel={on.close()}/>
    </form>
  </dialog.AlertDialog>
}
