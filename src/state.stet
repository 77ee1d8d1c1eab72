// What the server saves, and the rules that every change has to follow. Rows are held in memory,
// and each change is synced to a log on disk before the reply is sent.
import tzdata
import zone
import server/backend { Staff }
import server/members
import server/private_rows { Private }
import server/saved_state
import server/store
import ../share/days { Day }
import ./holding
import ./records {
  CompanyChange, CompanyEvent, Deleted, Mention, Person, Promise, Round, Statement, Tenure, Version,
}
import ./roles { Role }

part invitees
part rules/people, rules/promises, rules/statements, rules/company_history, rules/time_zone

pub type State {
  pub time_zone: Text = "UTC",                               // the company's, by its IANA name
  pub people: store.Table<Text, Person> = store.Table(),     // by account id
  pub promises: store.Table<Text, Promise> = store.Table(),  // by id

  // By the promise's id and then the version's.
  pub versions: store.Table<(Text, Text), Version> = store.Table(),

  // By the promise's id and then the statement's. These admit to breaches of contract, so they're
  // private, and a row's owner is its promise.
  pub statements: store.Table<(Text, Text), Private<Statement>> = store.Table(),

  // Numbered from 0. This isn't `pub`, so other files can only read it as an administrator.
  company_history: store.Table<Int, CompanyEvent> = store.Table(),

  // It has one row, since a change at a set time needs an index.
  pub rounds: store.Table<Text, Round, store.InMemory, RoundIndexes> = store.Table(),
}

pub State is store.Tables

pub data RoundIndexes { checks: store.Due }

pub RoundIndexes is store.Indexes<Text, Round> {
  fn add_keys(edit self, _key: Text, round: Round) { @checks.add(round.check_at) }
}

// The company's date at that moment.
pub fn State.day_of(self, moment: Moment) -> Day { @zone().to_local(moment).date.day_number() }

pub fn State.zone(self) -> zone.Zone {
  tzdata.load(@time_zone) else panic("only a known time zone is saved")
}

pub fn State.name_of(self, person_id: Str) -> Text { @people.get(person_id)?.name else "" }

// Whether this is someone who hasn't left.
pub fn State.is_here(self, person_id: Str) -> Bool { @people.get(person_id)?.has_left == false }

// Whether they've had a reminder on that day or later. A change of time zone can move today back.
pub fn State.is_reminded_since(self, person_id: Str, day: Int) -> Bool {
  person = @people.get(person_id) else return false
  (person.reminded_on is some(queued_on) and queued_on >= day)
    or (person.mailed_at is some(mailed_at) and @day_of(mailed_at) >= day)
}

// Someone who has left and has no account is an invitation that was canceled, which frees its name.
pub fn State.is_name_free(self, accounts: members.Members, person_id: Str, name: Str) -> Bool {
  claim result
    == (records.name_key(name) != "nobody" and every id, other in @people.contents() {
      if id != person_id and records.name_key(other.name) == records.name_key(name) {
        other.has_left and accounts.get(id) is none
      }
    })

  key = records.name_key(name)
  key != "nobody" and @people.all().to_list().all(((id, other)) => {
    id == person_id
      or records.name_key(other.name) != key
      or (other.has_left and accounts.get(id) is none)
  })
}

pub const database = saved_state.Database<State>.new()

// Users sign in with an email address that they've shown is theirs. Their session is in a cookie.
pub const store_options: saved_state.Options = saved_state.Options {
  members: members.Options {
    token_transport: :cookie,
    names: :confirmed_emails,
    top_role: Role.administrator.rank(),  // so that one who leaves can be removed by another
  },
}

pub State is saved_state.Stored {
  keeps_members = true
  keeps_jobs = true
  staff_role = Role.administrator.rank()

  // This runs after every change, whether a mutation, a job or the start-up made it. If a rule is
  // broken, nothing is saved, and each `proved require` has `stet prove` show that no change breaks
  // one. Those lines only work in this function, so it lists the rules, and src/rules/ has a file
  // for each heading with their conditions.
  fn rules(before: State, after: State, edit tx: saved_state.Tx) {
    // A new table won't compile until it's listed here, as a reminder to give it rules.
    State {
      time_zone: _,
      people: _,
      promises: _,
      versions: _,
      statements: _,
      company_history: _,
      rounds: _,
    } = after

    // ## People
    people_access_rule =
      tx.keeps_rule("only an administrator changes people", may_change_people(before, after, tx))
    proved require people_access_rule

    staying_rule = tx.keeps_rule("a person's row is never removed", do_people_stay(before, after))
    proved require staying_rule

    name_rule =
      tx.keeps_rule("nobody is given someone else's name", are_names_distinct(before, after, tx))
    proved require name_rule

    reminder_rule =
      tx.keeps_rule("nobody is reminded twice in a day", are_reminded_once(before, after, tx))
    proved require reminder_rule

    // ## Promises and their owners
    promise_access_rule = tx.keeps_rule(
      "only an administrator changes a promise",
      may_change_promises(before, after, tx),
    )
    proved require promise_access_rule

    version_rule = tx.keeps_rule(
      "each edit of a promise stays in its history",
      are_edits_recorded(before, after, tx),
    )
    proved require version_rule

    spoken_days_rule = tx.keeps_rule(
      "nobody loses a day that they have spoken for",
      are_spoken_days_held(before, after),
    )
    proved require spoken_days_rule

    leaver_rule =
      tx.keeps_rule("someone who has left is given no more days", are_leavers_spared(before, after))
    proved require leaver_rule

    in_force_rule = tx.keeps_rule(
      "an assignment has a day that's in force",
      are_assignments_in_force(before, after),
    )
    proved require in_force_rule

    overlap_rule =
      tx.keeps_rule("nobody is assigned to the same day twice", are_assigned_once(before, after))
    proved require overlap_rule

    // ## Statements
    speaking_rule = tx.keeps_rule(
      "people speak only in their own name, for past days that they held",
      are_fairly_made(before, after, tx),
    )
    proved require speaking_rule

    withdrawal_rule = tx.keeps_rule(
      "a statement only changes by a fair withdrawal",
      are_only_withdrawn(before, after, tx),
    )
    proved require withdrawal_rule

    cover_up_rule = tx.keeps_rule(
      "nobody vouches for a day of a breach that they withdrew",
      is_nothing_covered_up(before, after),
    )
    proved require cover_up_rule

    // ## The company history
    trace_rule = tx.keeps_rule(
      "each deletion, invitation, rename and change of time zone is in the company's history",
      are_changes_traced(before, after, tx),
    )
    proved require trace_rule

    lost_days_rule = tx.keeps_rule(
      "no past day leaves a promise's term without an entry in the company's history",
      are_lost_days_traced(before, after, tx),
    )
    proved require lost_days_rule

    entry_rule = tx.keeps_rule(
      "the company's history only grows, by what has just happened",
      are_entries_true(before, after, tx),
    )
    proved require entry_rule

    // ## The time zone
    zone_access_rule = tx.keeps_rule(
      "only an administrator changes the time zone",
      may_change_zone(before, after, tx),
    )
    proved require zone_access_rule

    known_zone_rule = tx.keeps_rule("only a known time zone is saved", is_zone_known(before, after))
    proved require known_zone_rule
  }
}

// ## The company's history

pub fn State.mention(self, id: Str) -> Mention { Mention { id, name: @name_of(id) } }

pub fn State.deletion_of(self, promise_id: Str, promise: Promise) -> CompanyChange {
  Promise { description, term, assignments, schedule: _ } = promise
  owners = assignments.map(it => Tenure { owner: @mention(it.owner_id), span: it.span })
  :deletion(Deleted {
    promise_id,
    title: description.title,
    contract: description.contract,
    term,
    owners,
  })
}

// Call this before making the change, so that someone who renames themselves is under their old
// name.
pub fn State.add_to_history(edit self, tx: saved_state.Tx, change: CompanyChange) {
  event = CompanyEvent { by: @mention(tx.user_id), at: tx.now, change }
  @company_history.insert(@company_history.size(), event)
}

pub fn State.history_size(self, _: Staff) -> Size { @company_history.size() }

pub fn State.history_event(self, _: Staff, number: Int) -> CompanyEvent? {
  @company_history.get(number)
}
