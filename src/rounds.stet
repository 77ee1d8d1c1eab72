// The daily round, in which the app reminds the owners who are behind.
import time { Date, TimeOfDay }
import zone { LocalTime }
import server/backend { Tx }
import server/jobs
import server/rules
import ../share/days { Day }
import ./account_mail
import ./backlogs
import ./records { Person, Round }
import ./reminder_mail
import ./state { database, State }

const round_key = "daily"
const round_time = TimeOfDay { hour: 8, minute: 0, second: 0, ms: 0 }

// Makes the rounds until the server stops. Without mail, they'd only mark people as reminded.
pub fn make_daily() {
  _ = account_mail.read_settings() catch _ { return }
  database.change(rules.no_caller(), (db, tx) => check_at_once(edit db, tx.now))
  jobs.when_due(database, db => db.rounds.times(it => it.checks), make_if_due)
}

// This is for a start or a change of time zone, after which the next round may be at another time.
pub fn check_at_once(edit db: State, now: Moment) {
  db.rounds.put(round_key, Round { made_at: db.rounds.get(round_key)?.made_at, check_at: now })
}

fn make_if_due(edit db: State, edit tx: Tx, _key: Str) {
  (today, made_at) = (db.day_of(tx.now), db.rounds.get(round_key)?.made_at)
  if made_at is some(earlier) and db.day_of(earlier) == today {
    db.rounds.put(round_key, Round { made_at, check_at: time_on(db, today + 1) })
  } else if tx.now < time_on(db, today) {
    db.rounds.put(round_key, Round { made_at, check_at: time_on(db, today) })
  } else {
    remind_those_behind(edit db, edit tx)
    db.rounds.put(round_key, Round { made_at: tx.now, check_at: time_on(db, today + 1) })
  }
}

fn time_on(db: State, day: Day) -> Moment {
  match db.zone().to_moment(LocalTime { date: Date.from_day_number(day), time: round_time }) {
    :unique(moment) | :ambiguous(moment, _) | :skipped(_, moment) => moment
  }
}

pub fn remind_those_behind(edit db: State, edit tx: Tx) {
  today = db.day_of(tx.now)
  spec before = db
  for owner_id in db.people.all().keys() {
    invariant every id: Text {
      db.people.row(id) == before.people.row(id)
        or (before.people.row(id) is some(was)
          and not before.is_reminded_since(id, today)
          and db.people.row(id) == Person { ..was, reminded_on: today })
    }

    if not db.is_here(owner_id) or db.is_reminded_since(owner_id, today) { continue }
    fell_due_on = backlogs.of_owner(db, owner_id, today).last_fell_due_on else continue
    if not db.is_reminded_since(owner_id, today - 6)
        or not db.is_reminded_since(owner_id, fell_due_on) {
      reminder_mail.queue(edit db, edit tx, owner_id, :automatic)
    }
  }
}
