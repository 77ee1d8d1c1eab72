// The company's time zone, which decides when a day is over and can be spoken for.
import calls { Edit }
import text_search
import tzdata
import server/backend { Now, Staff }
import ../share/days { Day }
import ./state { State }

pub data Settings { time_zone: Text, today: Day }

export query settings(_: Staff, db: State, now: Now) -> Settings {
  Settings { time_zone: db.time_zone, today: db.day_of(now) }
}

const max_suggestions = 30

export query find_time_zones(_: Staff, typed: Text) -> List<Text> {
  var found = tzdata.names()
    .filter(name => text_search.contains(name.replace("_", " "), typed.replace("_", " ")))
  found.truncate(max_suggestions)
  found
}

export mutation set_time_zone(_: Staff, edit db: State, change: Edit<Text?>) -> Text? {
  name = change.over(db.time_zone) else ""
  if tzdata.load(name) is none { fail calls.invalid("Choose a time zone from the list.") }
  db.time_zone = name
  db.time_zone
}
