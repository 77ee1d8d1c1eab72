// What the server saves, and the rules that every change has to follow. Rows are held in memory,
// and each change is synced to a log on disk before the reply is sent.
import tzdata
import zone
import server/backend { Staff }
import server/members
import server/private_rows { Private }
import server/saved_state
import server/store
import ../share/days { Day }
import ./holding
import ./records {
  CompanyChange, CompanyEvent, Deleted, Mention, Person, Promise, Round, Statement, Tenure, Version,
}
import ./roles { Role }

pub type State {
  pub time_zone: Text = "UTC",                               // the company's, by its IANA name
  pub people: store.Table<Text, Person> = store.Table(),     // by account id
  pub promises: store.Table<Text, Promise> = store.Table(),  // by id

  // By the promise's id and then the version's.
  pub versions: store.Table<(Text, Text), Version> = store.Table(),

  // By the promise's id and then the statement's. These admit to breaches of contract, so they're
  // private, and a row's owner is its promise.
  pub statements: store.Table<(Text, Text), Private<Statement>> = store.Table(),

  // Numbered from 0. This isn't `pub`, so other files can only read it as an administrator.
  company_history: store.Table<Int, CompanyEvent> = store.Table(),

  // It has one row, since a change at a set time needs an index.
  pub rounds: store.Table<Text, Round, store.InMemory, RoundIndexes> = store.Table(),
}

pub State is store.Tables

pub data RoundIndexes { checks: store.Due }

pub RoundIndexes is store.Indexes<Text, Round> {
  fn add_keys(edit self, _key: Text, round: Round) { @checks.add(round.check_at) }
}

// The company's date at that moment.
pub fn State.day_of(self, moment: Moment) -> Day { @zone().to_local(moment).date.day_number() }

pub fn State.zone(self) -> zone.Zone {
  tzdata.load(@time_zone) else panic("only a known time zone is saved")
}

pub fn State.name_of(self, person_id: Str) -> Text { @people.get(person_id)?.name else "" }

// Whether this is someone who hasn't left.
pub fn State.is_here(self, person_id: Str) -> Bool { @people.get(person_id)?.has_left == false }

// Whether they've had a reminder on that day or later. A change of time zone can move today back.
pub fn State.is_reminded_since(self, person_id: Str, day: Int) -> Bool {
  person = @people.get(person_id) else return false
  (person.reminded_on is some(queued_on) and queued_on >= day)
    or (person.mailed_at is some(mailed_at) and @day_of(mailed_at) >= day)
}

// Someone who has left and has no account is an invitation that was canceled, which frees its name.
pub fn State.is_name_free(self, accounts: members.Members, person_id: Str, name: Str) -> Bool {
  claim result
    == (records.name_key(name) != "nobody" and every id, other in @people.contents() {
      if id != person_id and records.name_key(other.name) == records.name_key(name) {
        other.has_left and accounts.get(id) is none
      }
    })

  key = records.name_key(name)
  key != "nobody" and @people.all().to_list().all(((id, other)) => {
    id == person_id
      or records.name_key(other.name) != key
      or (other.has_left and accounts.get(id) is none)
  })
}

pub const database = saved_state.Database<State>.new()

// Users sign in with an email address that they've shown is theirs. Their session is in a cookie.
pub const store_options: saved_state.Options = saved_state.Options {
  members: members.Options {
    token_transport: :cookie,
    names: :confirmed_emails,
    top_role: Role.administrator.rank(),  // so that one who leaves can be removed by another
  },
}

pub State is saved_state.Stored {
  keeps_members = true
  keeps_jobs = true
  staff_role = Role.administrator.rank()

  // This runs after every change, whichever mutation, job or sign-up made it. If a rule is broken,
  // nothing is saved. `stet prove` shows that no change breaks one that has a `proved require`.
  fn rules(before: State, after: State, edit tx: saved_state.Tx) {
    State { time_zone, people, promises, versions, statements, company_history, rounds: _ } = after
    is_administrator = roles.is_administrator(tx.role)

    may_change_zone = is_administrator or time_zone == before.time_zone
    kept_zone = tx.keeps_rule("only an administrator changes the time zone", may_change_zone)
    proved require kept_zone

    is_just_joining =
      people.all_changes(before.people, (id, was, _) => id == tx.user_id and was is none)
    is_just_reminding = tx.user_id == "" and people.all_changes(before.people, (_, was, row) => {
      (some(earlier), some(person)) = (was, row) else return false
      earlier == Person { ..person, reminded_on: earlier.reminded_on, mailed_at: earlier.mailed_at }
    })

    kept_people = tx.keeps_rule(
      "only an administrator changes people",
      is_administrator or is_just_joining or is_just_reminding,
    )
    proved require kept_people

    are_reminded_once = people.all_changes(before.people, (id, was, row) => {
      if row?.reminded_on == was?.reminded_on { return true }
      today = before.day_of(tx.now)
      row?.reminded_on == today and not before.is_reminded_since(id, today)
    })

    kept_once = tx.keeps_rule("nobody is reminded twice in a day", are_reminded_once)
    proved require kept_once

    // Without either of these, no timeline could be worked out.
    is_zone_known = time_zone == before.time_zone or tzdata.load(time_zone) is not none
    kept_known = tx.keeps_rule("only a known time zone is saved", is_zone_known)
    proved require kept_known

    all_stay = people.all_changes(before.people, (_, _, row) => row is not none)
    kept_named = tx.keeps_rule("a person's row is never removed", all_stay)
    proved require kept_named

    // An earlier release let people share a name, so one that stays as it was isn't tested.
    are_distinct = people.all_changes(before.people, (id, was, row) => {
      person = row else return true
      was?.name == person.name or after.is_name_free(tx.members, id, person.name)
    })

    kept_distinct = tx.keeps_rule("nobody is given someone else's name", are_distinct)
    proved require kept_distinct

    may_change_promises = promises.all_changes(before.promises, (_, _, _) => is_administrator)
    kept_promises = tx.keeps_rule("only an administrator changes a promise", may_change_promises)
    proved require kept_promises

    are_recorded = promises.all_changes(before.promises, (id, _, promise) => {
      promise is none or versions.count_under(id) > before.versions.count_under(id)
    })

    only_grows = versions.all_changes(before.versions, ((id, _), was, version) => {
      was is none and version?.by_id == tx.user_id and version?.promise == promises.get(id)
    })

    kept_history =
      tx.keeps_rule("each edit of a promise stays in its history", are_recorded and only_grows)
    proved require kept_history

    is_zone_traced = time_zone == before.time_zone
      or after.has_added(before, :time_zone(before.time_zone, time_zone))
    are_renames_traced = people.all_changes(before.people, (id, was, row) => {
      (some(earlier), some(person)) = (was, row) else return true
      person.name == earlier.name or after.has_added(before, :rename(id, earlier.name, person.name))
    })

    are_deletions_traced = promises.all_changes(before.promises, (id, was, row) => {
      (some(deleted), none) = (was, row) else return true
      after.has_added(before, before.deletion_of(id, deleted))
    })

    // Whoever doesn't add their own row has been invited.
    are_invitations_traced = people.all_changes(before.people, (id, was, _) => {
      was is not none or id == tx.user_id or after.has_added_invitation(before, id)
    })

    kept_traced = tx.keeps_rule(
      "each deletion, invitation, rename and change of time zone is in the company's history",
      is_zone_traced and are_renames_traced and are_deletions_traced and are_invitations_traced,
    )
    proved require kept_traced

    are_lost_days_traced = promises.all_changes(before.promises, (id, was, row) => {
      (some(earlier), some(edited)) = (was, row) else return true
      if edited.term == earlier.term { return true }
      entry =
        records.shortening_of(id, earlier.term, edited, before.day_of(tx.now)) else return true
      after.has_added(before, entry)
    })

    kept_days = tx.keeps_rule(
      "no past day leaves a promise's term without an entry in the company's history",
      are_lost_days_traced,
    )
    proved require kept_days

    are_true = company_history.all_changes(before.company_history, (number, was, row) => {
      was is none
        and 0 <= number < company_history.size()
        and row is some(event)
        and event.by == before.mention(tx.user_id)
        and event.at == tx.now
        and has_happened(before, after, tx.members, event)
    })

    kept_true =
      tx.keeps_rule("the company's history only grows, by what has just happened", are_true)
    proved require kept_true

    are_fairly_made = statements.all_changes(before.statements, ((promise_id, _), was, row) => {
      was is not none
        or (row is some(added) and after.is_fairly_made(promise_id, added, tx.user_id, tx.now))
    })

    kept_fair = tx.keeps_rule(
      "people speak only in their own name, for past days that they held",
      are_fairly_made,
    )
    proved require kept_fair

    are_only_withdrawn = statements.all_changes(before.statements, ((promise_id, _), was, row) => {
      old_row = was else return true
      row is some(new_row) and is_fair_withdrawal(promise_id, old_row, new_row, tx)
    })

    kept_on_record =
      tx.keeps_rule("a statement only changes by a fair withdrawal", are_only_withdrawn)
    proved require kept_on_record

    none_covers_up = statements.all_changes(before.statements, ((promise_id, _), _, row) => {
      changed = row else return true
      after.is_in_no_cover_up(promise_id, changed)
    })

    kept_apart =
      tx.keeps_rule("nobody vouches for a day of a breach that they withdrew", none_covers_up)
    proved require kept_apart

    are_still_held = promises.all_changes(before.promises, (id, _, _) => after.backs_statements(id))
    kept_held = tx.keeps_rule("nobody loses a day that they have spoken for", are_still_held)
    proved require kept_held

    spares_leavers = promises.all_changes(before.promises, (_, was, row) => {
      edited = row else return true
      after.gives_leavers_nothing(was else edited.unassigned(), edited)
    })

    kept_spared = tx.keeps_rule("someone who has left is given no more days", spares_leavers)
    proved require kept_spared

    are_in_force = promises.all_changes(before.promises, (_, was, row) => {
      edited = row else return true
      edited.newly_idle(was else edited.unassigned()) is none
    })

    kept_in_force = tx.keeps_rule("an assignment has a day that's in force", are_in_force)
    proved require kept_in_force

    are_single = promises.all_changes(before.promises, (_, _, row) => row?.first_double() is none)
    kept_single = tx.keeps_rule("nobody is assigned to the same day twice", are_single)
    proved require kept_single
  }
}

// ## The company's history

pub fn State.mention(self, id: Str) -> Mention { Mention { id, name: @name_of(id) } }

pub fn State.deletion_of(self, promise_id: Str, promise: Promise) -> CompanyChange {
  Promise { description, term, assignments, schedule: _ } = promise
  owners = assignments.map(it => Tenure { owner: @mention(it.owner_id), span: it.span })
  :deletion(Deleted {
    promise_id,
    title: description.title,
    contract: description.contract,
    term,
    owners,
  })
}

// Call this before making the change, so that someone who renames themselves is under their old
// name.
pub fn State.add_to_history(edit self, tx: saved_state.Tx, change: CompanyChange) {
  event = CompanyEvent { by: @mention(tx.user_id), at: tx.now, change }
  @company_history.insert(@company_history.size(), event)
}

pub fn State.history_size(self, _: Staff) -> Size { @company_history.size() }

pub fn State.history_event(self, _: Staff, number: Int) -> CompanyEvent? {
  @company_history.get(number)
}

// Whether whoever last gave this person a role has since left, or been made an owner. It's false if
// the history doesn't say who that was, as for an invitation from before it had those.
pub fn State.is_sponsor_removed(self, person_id: Str) -> Bool {
  var demoted_since = Set<Text>()
  for row in @company_history.all().reversed() {
    event = row.value()
    match event.change {
      :invitation(person, _, _) | :role_change(person, _, _) if person.id == person_id =>
        return demoted_since.has(event.by.id) or not @is_here(event.by.id)
      :role_change(person, _, :owner) => demoted_since.add(person.id)
      else => {}
    }
  }

  false
}

// ## What the rules ask

fn State.has_added(self, before: State, change: CompanyChange) -> Bool {
  not @company_history.all_changes(before.company_history, (_, _, row) => row?.change != change)
}

fn State.has_added_invitation(self, before: State, person_id: Str) -> Bool {
  not @company_history.all_changes(before.company_history, (_, _, row) => {
    not (row?.change is some(:invitation(person, _, _)) and person.id == person_id)
  })
}

// The rules can't see what an account's role was before.
fn has_happened(
  before: State,
  after: State,
  accounts: members.Members,
  event: CompanyEvent,
) -> Bool {
  match event.change {
    :deletion(it) => before.promises.has(it.promise_id) and not after.promises.has(it.promise_id)
    :time_zone(was, now) => was != now and before.time_zone == was and after.time_zone == now
    :rename(id, was, now) => was != now and before.name_of(id) == was and after.name_of(id) == now
    :invitation(person, _, _) =>
      not before.people.has(person.id) and after.people.get(person.id)?.name == person.name
    :role_change(person, was, now) =>
      was != now and accounts.new_roles().has(members.NewRole { id: person.id, role: now.rank() })
    :shortening(it) => before.promises.get(it.promise_id) is some(was)
      and after.promises.get(it.promise_id) is some(edited)
      and records.shortening_of(it.promise_id, was.term, edited, before.day_of(event.at))
        == event.change
  }
}

fn State.is_fairly_made(
  self,
  promise_id: Str,
  row: Private<Statement>,
  user_id: Str,
  now: Moment,
) -> Bool {
  statement = row.read(private_rows.read_as(promise_id)) else return false
  promise = @promises.get(promise_id) else return false
  statement.author_id == user_id
    and statement.made_at == now
    and statement.stands()
    and statement.span.last < @day_of(now)
    and holding.was_held(promise, statement.author_id, statement.span)
}

// Nothing but the withdrawal changes, and it's in the user's name. Authors withdraw their own
// statements unless those report a breach, and administrators withdraw other people's.
fn is_fair_withdrawal(
  promise_id: Str,
  old_row: Private<Statement>,
  new_row: Private<Statement>,
  tx: saved_state.Tx,
) -> Bool {
  reader = private_rows.read_as(promise_id)
  was = old_row.read(reader) else return false
  withdrawn = new_row.read(reader) else return false
  withdrawal = withdrawn.withdrawal else return false
  may_withdraw = if was.author_id == tx.user_id {
    was.verdict != :broken
  } else {
    roles.is_administrator(tx.role)
  }

  may_withdraw
    and was == (Statement { ..withdrawn, withdrawal: none })
    and withdrawal.by_id == tx.user_id
    and withdrawal.at == tx.now
}

// Whether one person has both withdrawn a report of a breach and vouched for a day of it.
fn is_cover_up(vouching: Statement, report: Statement) -> Bool {
  claim if result {
    any day: Int { vouching.span.has(day) and report.span.has(day) }
  }

  vouching.verdict == :kept
    and vouching.stands()
    and report.verdict == :broken
    and report.withdrawal?.by_id == vouching.author_id
    and vouching.span.overlap(report.span) is not none
}

pub spec fn State.has_no_cover_up_with(self, promise_id: Str, one: Statement) -> Bool {
  every id: Text {
    if @statements.row((promise_id, id)) is some(row)
        and row.read(private_rows.read_as(promise_id)) is some(other) {
      not is_cover_up(one, other) and not is_cover_up(other, one)
    }
  }
}

// This is only asked of a statement that has changed, since an earlier release allowed such pairs.
fn State.is_in_no_cover_up(self, promise_id: Str, row: Private<Statement>) -> Bool {
  claim result
    == (row.read(private_rows.read_as(promise_id)) is some(one)
      and @has_no_cover_up_with(promise_id, one))

  reader = private_rows.read_as(promise_id)
  changed = row.read(reader) else return false
  @statements.all().under(promise_id).keys().all(key => {
    @statements.read(key, other_row => {
      other = other_row.read(reader) else return true  // Another rule keeps out such rows.
      not is_cover_up(changed, other) and not is_cover_up(other, changed)
    }) == true
  })
}

// Whether each statement that stands about this promise is for days that its author held. A promise
// that's gone can't have any statements at all.
fn State.backs_statements(self, promise_id: Str) -> Bool {
  claim if @promises.row(promise_id) is some(saved) {
    result == every key, row in @statements.contents() {
      if key.0 == promise_id {
        row.read(private_rows.read_as(promise_id)) is some(statement)
          and (not statement.stands()
            or holding.was_held(saved, statement.author_id, statement.span))
      }
    }
  }

  promise = @promises.get(promise_id) else return @statements.count_under(promise_id) == 0
  reader = private_rows.read_as(promise_id)
  @statements.all().under(promise_id).keys().all(key => {
    row = @statements.get(key) else return false
    statement = row.read(reader) else return false
    not statement.stands() or holding.was_held(promise, statement.author_id, statement.span)
  })
}

fn State.gives_leavers_nothing(self, was: Promise, edited: Promise) -> Bool {
  // No day is put in the name of someone who can't sign in to answer for it.
  claim if result {
    every person_id: Text {
      every day: Int {
        if holding.held_on(edited, person_id, day) and not holding.held_on(was, person_id, day) {
          @people.row(person_id) is some(person) and not person.has_left
        }
      }
    }
  }

  edited.assignments.all(assignment => {
    @is_here(assignment.owner_id) or holding.first_day_gained(was, edited, assignment) is none
  })
}
