// What administrators do to other people's accounts, including each other's. Nobody can change
// their own role or disable themselves, so an administrator is always left.
//
// Nothing here sets a password or an address, since whoever can do that can sign in as anyone, and
// read what's private to them. People choose their own passwords, by a link that's mailed to them.
import calls { Edit }
import fields
import server/backend { After, Staff, Tx }
import server/members
import server/password_reset
import server/rules
import ../share/segments { Named }
import ./account_mail
import ./records { CompanyChange, Mention, Name, Person }
import ./roles { Role }
import ./state { database, State }

// If the role went to whoever joined first, a stranger could take over a new server. If no admin
// can sign in, a new ADMIN_EMAIL adds another, who can then disable the old ones.
pub fn add_first_admin() {
  members.add_admin_from_env_with(
    "ADMIN_EMAIL",
    "ADMIN_PASSWORD",
    database,
    Role.administrator.rank(),
    (draft, admin) => {
      name = administrator_name(draft.state, draft.tx.members, admin.id)
      draft.state.people.insert(admin.id, Person { name })
    },
  )
}

fn administrator_name(db: State, accounts: members.Members, id: Str) -> Name {
  claim db.is_name_free(accounts, id, result)

  var name: Name = "Administrator", number = 1
  while not db.is_name_free(accounts, id, name) {
    number += 1
    name = "Administrator {number}"
  }

  name
}

// Anyone may keep the name that they have, even if an earlier release let them share it.
fn check_name(db: State, accounts: members.Members, id: Str, name: Name) {
  claim succeeds == (db.people.row(id)?.name == name or db.is_name_free(accounts, id, name))

  if db.people.get(id)?.name == name or db.is_name_free(accounts, id, name) { return }
  if records.name_key(name) == "nobody" {
    fail calls.invalid("“Nobody” is for days that have no owner, so choose another name.")
  }

  fail calls.invalid("Someone else already has that name.")
}

fn record_rename(edit db: State, tx: Tx, id: Str, name: Name) {
  if db.people.get(id) is some(was) and was.name != name {
    db.add_to_history(tx, :rename(id, was.name, name))
  }
}

pub fn named(db: State, id: Str) -> Named {
  person = db.people.get(id) else panic("a person's row is never removed")
  Named { id, name: person.name, has_left: person.has_left }
}

pub data Account {
  key id: Text,
  name: Name,
  email: Text,
  role: Role,
  is_invited: Bool,
  is_disabled: Bool,
  may_change: Bool,
}

pub Account is fields.Fields

export query list(staff: Staff) -> List<Account> {
  database.members().list().items.map(member => Account {
    id: member.id,
    name: database.state().people.get(member.id)?.name else "Unnamed",
    email: member.name,
    role: roles.with_rank(member.role),
    is_invited: member.invited,
    is_disabled: member.disabled,
    may_change: member.id != staff.id,
  })
}

// Adds a member, and mails them a link. Until they've used it, inviting them again sends a new one.
// Checking the mail settings needs a port, which a transaction can't use. So this returns `After`,
// and Invitation's `save` is the transaction.
export mutation invite(_: Staff, name: Name, email: Text, role: Role) -> After<Invitation, ()> {
  account_mail.check_can_send()
  After(Invitation { name, email, role })
}

data Invitation { name: Name, email: Text, role: Role }

Invitation is backend.Change {
  fn save(self, staff: Staff, edit db: State, edit tx: Tx) {
    member = password_reset.invite(edit tx, @email, members.as_staff(staff), database)
    if db.people.has(member.id) {
      change_role(members.as_staff(staff), edit db, edit tx, member.id, @role)
    } else {
      members.set_role(edit tx, member.id, @role.rank(), members.as_staff(staff), database)
      db.add_to_history(tx, :invitation(Mention { id: member.id, name: @name }, member.name, @role))
    }

    check_name(db, tx.members, member.id, @name)
    record_rename(edit db, tx, member.id, @name)
    was = db.people.get(member.id) else Person { name: @name }
    db.people.put(member.id, Person { ..was, name: @name, has_left: false })
  }
}

// Mails a new link, and ends the old one. This takes only an id, so that a screen that's out of
// date can't put back an old role or name, or an invitation that has been canceled.
export mutation invite_again(_: Staff, id: Text) -> After<NewLink, ()> {
  account_mail.check_can_send()
  After(NewLink { id })
}

data NewLink { id: Text }

NewLink is backend.Change {
  fn save(self, staff: Staff, edit db: State, edit tx: Tx) {
    member = tx.members.get(@id) else fail calls.not_found("That invitation has been canceled.")
    if member.disabled { fail calls.invalid("{db.name_of(@id)} has left.") }
    if not member.invited {
      fail calls.invalid("{db.name_of(@id)} has already accepted.")
    }

    _ = password_reset.invite(edit tx, member.name, members.as_staff(staff), database)
  }
}

export mutation rename(
  _: Staff,
  edit db: State,
  edit tx: Tx,
  id: Text,
  change: Edit<Name>,
) -> Name {
  var person = db.people.get(id) else fail calls.not_found()
  person.name = change.over(person.name)
  check_name(db, tx.members, id, person.name)
  record_rename(edit db, tx, id, person.name)
  db.people.put(id, person)
  person.name
}

// Removes someone who hasn't accepted, which ends their link and frees their address.
export mutation withdraw(staff: Staff, edit db: State, edit tx: Tx, id: Text) {
  members.withdraw_invitation(edit tx, id, members.as_staff(staff), database)
  mark_as_left(edit db, id, true)
}

export mutation set_role(staff: Staff, edit db: State, edit tx: Tx, id: Text, role: Role) {
  change_role(members.as_staff(staff), edit db, edit tx, id, role)
  demote_invitees(members.as_staff(staff), edit db, edit tx)
}

// Call this in each change that may remove an administrator, once that's been done.
fn demote_invitees(permission: members.Permission, edit db: State, edit tx: Tx) {
  for id in db.invitees_to_demote(tx.members) {
    change_role(permission, edit db, edit tx, id, :owner)
  }
}

// An earlier release removed administrators and left their invitees as they were. Nobody is signed
// in at start-up, so the app gives itself the permission.
pub fn demote_invitees_at_start() {
  if database.state().invitees_to_demote(database.members()).is_empty() { return }
  database.change(
    rules.no_caller(),
    (db, tx) => demote_invitees(members.allowed_by_app(), edit db, edit tx),
  )
}

fn change_role(permission: members.Permission, edit db: State, edit tx: Tx, id: Str, role: Role) {
  claim if succeeds
      and (old tx).members.get(id) is some(member)
      and roles.with_rank(member.role) != role {
    every staff: Staff {
      db.history_event(staff, (old db).history_size(staff))?.change
        == CompanyChange.role_change((old db).mention(id), roles.with_rank(member.role), role)
    }
  }

  earlier_role = tx.members.get(id).map(member => roles.with_rank(member.role))
  members.set_role(edit tx, id, role.rank(), permission, database)
  if earlier_role is some(was) and was != role {
    db.add_to_history(tx, :role_change(db.mention(id), was, role))
  }
}

// For someone who has left. They're signed out and can't sign in, and their rows stay.
export mutation set_disabled(
  staff: Staff,
  edit db: State,
  edit tx: Tx,
  id: Text,
  is_disabled: Bool,
) {
  if is_disabled {
    members.disable(edit tx, id, members.as_staff(staff), database)
  } else {
    members.enable(edit tx, id, members.as_staff(staff), database)
  }

  mark_as_left(edit db, id, is_disabled)
  demote_invitees(members.as_staff(staff), edit db, edit tx)
}

fn mark_as_left(edit db: State, id: Str, has_left: Bool) {
  _ = db.people.update(id, person => { person.has_left = has_left })
}
