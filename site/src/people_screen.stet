// The administrators' list of accounts. For anyone else the query is refused, and they get the
// error page.
import icons { Icon }
import extra/data_table { DataTable }
import widgets/menus
import widgets/toasts
import ../../src/company
import ../../src/people { Account }
import ../../src/roles { Role }
import ./handover_dialog { HandOverAllDialog }
import ./layout { Shell }
import ./people_forms { InviteDialog, RenameDialog, role_label }

view PeopleScreen() at "/people" in Shell {
  live everyone = await Server.people.list()
  live settings = await Server.company.settings()
  var is_inviting = false
  var renaming_id: Text? = none
  var handing_over_id: Text? = none
  live columns = [
    data_table.column("name", "Name"),
    data_table.column("email", "Email"),
    data_table.column("role", "Role"),
    data_table.column("status", "Status", has_data: false),
    data_table.actions_column("Actions"),
  ]
  live table = data_table.table(@everyone, account => account.id, @columns, default_sort: "name")

  <title>"People"</title>
  <header>
    <hgroup>
      <h1>"People"</h1>
      <p>"Owners see only the promises that are assigned to them. Administrators see them all."</p>
    </hgroup>
    <button class="primary" on.click={@is_inviting = true}>
      <Icon name={icons.user_plus}/>"Invite someone"
    </button>
  </header>
  <DataTable table={@table} label="People">
    view cell(account, field) {
      match field {
        "name" => <strong>{account.name}</strong>
        "email" => "{account.email}"
        "role" => "{role_label(account.role)}"
        "status" => <AccountStatus account={account}/>
        else => <AccountMenu
          account={account}
          on.rename={@renaming_id = account.id}
          on.hand_over={@handing_over_id = account.id}
        />
      }
    }
  </DataTable>
  if @is_inviting { <InviteDialog on.close={@is_inviting = false}/> }
  if @everyone.first_where(account => account.id == @renaming_id) is some(account) {
    <RenameDialog account={account} on.close={@renaming_id = none}/>
  }
  if @everyone.first_where(account => account.id == @handing_over_id) is some(account) {
    <HandOverAllDialog
      old_owner={account}
      everyone={@everyone}
      today={@settings.today}
      on.close={@handing_over_id = none}
    />
  }
}

view AccountStatus(account: Account) {
  if account.is_disabled {
    <span class="status">"Has left"</span>
  } else if account.is_invited {
    <span class="status warning">"Invited"</span>
  } else {
    <span class="status success">"Active"</span>
  }
}

view AccountMenu(account: Account, on.rename, on.hand_over) {
  action invite_again() {
    skip if running

    await Server.people.invite_again(account.id)
    toasts.show("A new link is on its way to {account.email}.", kind: :success)
  }

  <menus.Menu class="ghost icon" aria-label="Change {account.email}">
    view label() { <Icon name={icons.ellipsis}/> }
    <menus.MenuItem on.click={on.rename()}>"Rename…"</menus.MenuItem>
    <menus.MenuItem on.click={on.hand_over()}>"Hand over promises…"</menus.MenuItem>
    if account.may_change {
      for role in Role.all.filter(it => it != account.role) key role {
        <menus.MenuItem on.click={await Server.people.set_role(account.id, role)}>
          "Make an {role.name}"
        </menus.MenuItem>
      }
      <menus.MenuItem
        on.click={await Server.people.set_disabled(account.id, not account.is_disabled)}
      >
        if account.is_disabled { "Let back in" } else { "Mark as left, and sign out" }
      </menus.MenuItem>
      if account.is_invited {
        <menus.MenuItem on.click={invite_again()}>"Send the invitation again"</menus.MenuItem>
        <menus.MenuItem on.click={await Server.people.withdraw(account.id)}>
          "Cancel the invitation"
        </menus.MenuItem>
      }
    }
  </menus.Menu>
}
