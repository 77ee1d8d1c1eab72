// Every promise's past, as a file that an administrator can hand to an auditor.
import csv
import time { Date }
import server/backend { Request, Staff, User }
import server/sheets
import server/verbs { Verbs }
import ../share/days { Day }
import ../share/segments { Segment }
import ./dossiers { Dossier }
import ./records { Description, Promise }
import ./roles
import ./state { database, State }
import ./truth

pub fn add_download(edit router: backend.Router) {
  router.read("GET /timelines.csv", (staff: Staff, request: Request) => {
    now = Clock.now()
    database.read(request, db => {
      today = db.day_of(now)
      all = lines(User.of_staff(staff), db, today) catch _ {
        panic("an administrator may see every promise")
      }

      sheets.download("timelines-{Date.from_day_number(today)}.csv", sheet_of(all))
    })
  })
}

// One row of the sheet.
data Line { promise_id: Text, contract: Text, description: Description, segment: Segment }

spec fn Line.is_true(self, db: State, today: Day) -> Bool {
  db.promises.row(@promise_id) is some(promise)
    and records.is_same_contract(@contract, promise.description.contract)
    and @description == promise.description
    and promise.term.contains(@segment.span)
    and @segment.span.last < today
    and truth.is_true(db, @promise_id, promise, today, @segment)
}

spec fn has_each_past_day(all: [Line], id: Str, promise: Promise, today: Day) -> Bool {
  every day in promise.term.first..=promise.term.last {
    if day < today {
      any line in all { line.promise_id == id and line.segment.span.has(day) }
    }
  }
}

fn lines(user: User, db: State, today: Day) -> List<Line> {
  claim succeeds and every line in result { line.is_true(db, today) }
  claim succeeds
    and if roles.is_administrator(user.role) {
      every id, promise in db.promises.contents() { has_each_past_day(result, id, promise, today) }
    }

  all = dossiers.all(db, user, today)
  var found = List<Line>()
  for done, dossier in all {
    invariant every line in found { line.is_true(db, today) }
    invariant every it in all[..done] { has_each_past_day(found, it.id, it.promise, today) }

    more = lines_of(dossier)
    proof are_faithful(more, dossier, db, today)
    found.append(more)
  }

  found
}

fn lines_of(dossier: Dossier) -> List<Line> {
  claim are_from(result, dossier)

  description = dossier.promise.description
  dossier.segments.filter(segment => segment.kind.is_past()).map(segment => Line {
    promise_id: dossier.id,
    contract: dossier.contract,
    description,
    segment,
  })
}

fn sheet_of(all: [Line]) -> csv.Writer {
  var sheet = csv.Writer.for_people(',', [:words, :words, :words])
  sheet.write_row([
    "Contract",
    "Clause",
    "Promise",
    "First day",
    "Last day",
    "Days",
    "Status",
    "Owner then",
    "Days kept under earlier words",
    "Days overdue",
  ])
  for line in all { sheet.write_row(line.cells()) }

  sheet
}

fn Line.cells(self) -> List<Text> {
  claim result.size == 10 and result[0] == @contract and result[2] == @description.title
  claim Date.parse(result[3])?.day_number() == @segment.span.first
  claim Date.parse(result[4])?.day_number() == @segment.span.last
  claim result[5].to_int() == @segment.span.last - @segment.span.first + 1
  claim result[6] == @segment.kind.label and result[7] == segments.roll_call(@segment.owners)
  claim result[8].to_int() == @segment.reworded_days
  claim result[9].to_int() == @segment.timing.overdue_days

  // The sign keeps a spreadsheet from reading clause 7.10 as the number 7.1.
  clause: Text = if @description.clause.is_blank() { "" } else { "§{@description.clause}" }
  [
    @contract,
    clause,
    @description.title,
    "{Date.from_day_number(@segment.span.first)}",
    "{Date.from_day_number(@segment.span.last)}",
    "{@segment.span.day_count()}",
    @segment.kind.label,
    segments.names_text(@segment.owners),
    "{@segment.reworded_days}",
    "{@segment.timing.overdue_days}",
  ]
}

// ## For the proofs

spec fn are_from(all: [Line], dossier: Dossier) -> Bool {
  (every line in all {
    line.promise_id == dossier.id
      and line.contract == dossier.contract
      and line.description == dossier.promise.description
      and line.segment.kind.is_past()
      and dossier.segments.has(line.segment)
  })
    and every segment in dossier.segments {
      if segment.kind.is_past() {
        any line in all { line.segment == segment }
      }
    }
}

proof fn are_faithful(all: [Line], dossier: Dossier, db: State, today: Day) {
  require dossier.is_true(db, today) and are_from(all, dossier)
  claim every line in all { line.is_true(db, today) }
  claim has_each_past_day(all, dossier.id, dossier.promise, today)

  truth.no_day_is_missed(dossier.segments, dossier.promise.term.first, dossier.promise.term.last)
}
