// What the server saves, and the rules that every change has to follow. Rows are held in memory,
// and each change is synced to a log on disk before the reply is sent.
import tzdata
import server/members
import server/saved_state
import server/store
import ../share/days { Day }
import ./records { Person, Promise }
import ./roles { Role }

pub type State {
  pub time_zone: Text = "UTC",                               // the company's, by its IANA name
  pub people: store.Table<Text, Person> = store.Table(),     // by account id
  pub promises: store.Table<Text, Promise> = store.Table(),  // by id
}

pub State is store.Tables

// The company's date. Only the days before it have passed.
pub fn State.today(self, now: Moment) -> Day {
  zone = tzdata.load(@time_zone) else panic("only a known time zone is saved")
  zone.to_local(now).date.day_number()
}

pub fn State.name_of(self, person_id: Str) -> Text { @people.get(person_id)?.name else "" }

pub const database = saved_state.Database<State>.new()

// Users sign in with an email address that they've shown is theirs. Their session is in a cookie.
pub const store_options: saved_state.Options = saved_state.Options {
  members: members.Options {
    token_transport: :cookie,
    names: :confirmed_emails,
    top_role: Role.administrator.rank(),  // so that one who leaves can be removed by another
  },
}

pub State is saved_state.Stored {
  keeps_members = true
  keeps_jobs = true
  staff_role = Role.administrator.rank()

  // This runs after every change, whichever mutation, job or sign-up made it. If a rule is broken,
  // nothing is saved. `stet prove` shows that no change breaks one that has a `proved require`.
  fn rules(before: State, after: State, edit tx: saved_state.Tx) {
    State { time_zone, people, promises } = after
    is_administrator = roles.is_administrator(tx.role)

    may_change_zone = is_administrator or time_zone == before.time_zone
    kept_zone = tx.keeps_rule("only an administrator changes the time zone", may_change_zone)
    proved require kept_zone

    is_just_joining =
      people.all_changes(before.people, (id, was, _) => id == tx.user_id and was is none)
    tx.guard_rule("only an administrator changes people", is_administrator or is_just_joining)

    may_change_promises = promises.all_changes(before.promises, (_, _, _) => is_administrator)
    kept_promises = tx.keeps_rule("only an administrator changes a promise", may_change_promises)
    proved require kept_promises
  }
}
