// The company's time zone, which decides when a day is over and can be spoken for, and the
// company's history.
import calls { Edit }
import text_search
import time
import tzdata
import server/backend { Now, Staff, Tx }
import ../share/days { Day }
import ../share/paging
import ./records { CompanyChange, Mention }
import ./rounds
import ./state { State }

pub data Settings { time_zone: Text, today: Day }

export query settings(_: Staff, db: State, now: Now) -> Settings {
  Settings { time_zone: db.time_zone, today: db.day_of(now) }
}

const max_suggestions = 30

export query find_time_zones(_: Staff, typed: Text) -> List<Text> {
  var found = tzdata.names()
    .filter(name => text_search.contains(name.replace("_", " "), typed.replace("_", " ")))
  found.truncate(max_suggestions)
  found
}

export mutation set_time_zone(_: Staff, edit db: State, edit tx: Tx, change: Edit<Text?>) -> Text? {
  name = change.over(db.time_zone) else ""
  if tzdata.load(name) is none { fail calls.invalid("Choose a time zone from the list.") }
  if name != db.time_zone {
    db.add_to_history(tx, :time_zone(db.time_zone, name))
    rounds.check_at_once(edit db, tx.now)
  }

  db.time_zone = name
  db.time_zone
}

// ## The history
// It's sent a page at a time, or a flood of renames could make it too long to open.

const page_size = 50

pub type PageNumber = Size where it >= 1

pub data HistoryEntry {
  key number: Int,
  by: Text,
  when: Text,
  lines: List<Text>,
  deleted_id: Text?,
}

pub data HistoryPage { entries: List<HistoryEntry>, page_count: Size }

// Gives the newest first. Unlike the lists that use `paging.page_of`, this one never shrinks, so
// only a mistyped address leads past its end, and such a page is left empty. An empty history has
// no pages.
export query history(staff: Staff, db: State, page: PageNumber) -> HistoryPage {
  // Every entry is on its page, and that page is among those offered.
  spec newest = db.history_size(staff) - 1
  claim succeeds and every age in 0..=newest {
    if age / page_size + 1 == page {
      page <= result.page_count and result.entries.get(age % page_size)?.number == newest - age
    }
  }

  total = db.history_size(staff)
  (start, end) = paging.bounds(total, page_size, page)
  HistoryPage {
    entries: List.filled_by(end - start, i => entry(staff, db, total - 1 - (start + i))),
    page_count: paging.pages_filled(total, page_size),
  }
}

fn entry(staff: Staff, db: State, number: Int) -> HistoryEntry {
  claim result.number == number

  event = db.history_event(staff, number) else panic("the history's numbers have no gaps")
  HistoryEntry {
    number,
    by: if event.by.id == "" { "The server" } else { name_text(db, event.by) },
    when: minute_text(event.at),
    lines: lines(db, event.change),
    deleted_id: if event.change is :deletion(it) { it.promise_id } else { none },
  }
}

fn lines(db: State, change: CompanyChange) -> List<Text> {
  match change {
    :time_zone(was, now) => ["Changed the time zone from {was} to {now}."]
    :rename(_, was, now) => ["Renamed “{was}” to “{now}”."]
    :invitation(person, email, role) => [
      "Invited {name_text(db, person)}, at {email}, as an {role.name}.",
    ]
    :role_change(person, was, now) => [
      "Changed the role of {name_text(db, person)} from {was.name} to {now.name}.",
    ]
    :shortening(it) => [
      "Changed the term of “{it.title}”, in “{it.contract}”, from {it.was.text()} to {it.now.text()}. That took {it.past_days_lost.with_noun("past day", "past days")} out of force.",
    ]
    :deletion(it) => {
      var all: List<Text> = [
        "Deleted “{it.title}” from “{it.contract}”. Its term was {it.term.text()}.",
      ]
      for held in it.owners {
        all.push("{name_text(db, held.owner)} had {held.span.text()}.")
      }

      if it.owners.is_empty() { all.push("It had no owner.") }
      all
    }
  }
}

// Both names are given, so that taking a colleague's for a while puts nothing down to them.
fn name_text(db: State, person: Mention) -> Text {
  name_now = db.name_of(person.id)
  if name_now == person.name { name_now } else { "{person.name} (now {name_now})" }
}

fn minute_text(moment: Moment) -> Text {
  (day, clock) = (time.date(moment).day_number(), time.time_of_day(moment))
  "{days.day_text(day)} at {clock.hour.zero_pad(2)}:{clock.minute.zero_pad(2)} UTC"
}
