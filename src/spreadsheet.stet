// Every promise's past, as a file that an administrator can hand to an auditor.
import csv
import time { Date }
import server/backend { Request, Staff, User }
import server/sheets
import server/verbs { Verbs }
import ../share/days { Day }
import ../share/segments { Segment }
import ./access
import ./dossiers { Dossier, Listing }
import ./records { Description, Promise }
import ./state { database, State }
import ./truth

pub fn add_download(edit router: backend.Router) {
  router.read("GET /timelines.csv", (staff: Staff, request: Request) => {
    now = Clock.now()
    database.read(request, db => {
      today = db.day_of(now)
      sheet = sheet_of(User.of_staff(staff), db, today) catch _ {
        panic("an administrator may see every promise")
      }

      sheets.download("timelines-{Date.from_day_number(today)}.csv", sheet)
    })
  })
}

// One row of the sheet.
data Line { promise_id: Text, contract: Text, clause: Text, title: Text, segment: Segment }

spec fn Line.is_true(self, db: State, today: Day) -> Bool {
  db.promises.row(@promise_id) is some(promise)
    and records.is_same_contract(@contract, promise.description.contract)
    and @clause == promise.description.clause
    and @title == promise.description.title
    and promise.term.contains(@segment.span)
    and @segment.span.last < today
    and truth.is_true(db, @promise_id, promise, today, @segment)
}

spec fn has_each_past_day(all: [Line], id: Str, promise: Promise, today: Day) -> Bool {
  every day in promise.term.first..=promise.term.last {
    if day < today {
      any line in all { line.promise_id == id and line.segment.span.has(day) }
    }
  }
}

fn past_of(user: User, db: State, listing: Listing, today: Day) -> List<Line> {
  proved require listing.is_true(db, user)
  claim succeeds and every line in result { line.is_true(db, today) }
  claim succeeds
    and db.promises.row(listing.id) is some(promise)
    and has_each_past_day(result, listing.id, promise, today)

  dossier = dossiers.open(db, user, listing, today)
  lines = lines_of(dossier)
  proof are_faithful(lines, dossier, db, today)
  lines
}

fn lines_of(dossier: Dossier) -> List<Line> {
  claim are_from(result, dossier)

  Description { clause, title, .. } = dossier.promise.description
  dossier.segments.filter(segment => segment.kind.is_past()).map(segment => Line {
    promise_id: dossier.id,
    contract: dossier.contract,
    clause,
    title,
    segment,
  })
}

fn sheet_of(user: User, db: State, today: Day) -> csv.Writer {
  claim succeeds and every id, promise in db.promises.contents() {
    if access.is_entitled(db, user, id) {
      any write(_, lines, _, _) returned _ { has_each_past_day(lines, id, promise, today) }
    }
  }

  var sheet = csv.Writer.for_people(',', [:words, :words, :words])
  sheet.write_row([
    "Contract",
    "Clause",
    "Promise",
    "First day",
    "Last day",
    "Days",
    "Status",
    "Owner then",
    "Days kept under earlier words",
    "Days overdue",
  ])
  listings = dossiers.listings(db, user)
  for done, listing in listings {
    invariant every it in listings[..done] {
      db.promises.row(it.id) is some(promise)
        and any write(_, lines, _, _) returned _ { has_each_past_day(lines, it.id, promise, today) }
    }

    write(edit sheet, past_of(user, db, listing, today), db, today)
  }

  sheet
}

// Every row under the headings is written by this, so the whole sheet is true. `db` and `today` are
// only for that claim.
fn write(edit sheet: csv.Writer, lines: [Line], db: State, today: Day) {
  proved require every line in lines { line.is_true(db, today) }

  for line in lines { sheet.write_row(line.cells()) }
}

fn Line.cells(self) -> List<Text> {
  claim result.size == 10 and result[0] == @contract and result[2] == @title
  claim Date.parse(result[3])?.day_number() == @segment.span.first
  claim Date.parse(result[4])?.day_number() == @segment.span.last
  claim result[5].to_int() == @segment.span.last - @segment.span.first + 1
  claim result[6] == @segment.kind.label and result[7] == segments.roll_call(@segment.owners)
  claim result[8].to_int() == @segment.reworded_days
  claim result[9].to_int() == @segment.timing.overdue_days

  // The sign keeps a spreadsheet from reading clause 7.10 as the number 7.1.
  clause: Text = if @clause.is_blank() { "" } else { "§{@clause}" }
  [
    @contract,
    clause,
    @title,
    "{Date.from_day_number(@segment.span.first)}",
    "{Date.from_day_number(@segment.span.last)}",
    "{@segment.span.day_count()}",
    @segment.kind.label,
    segments.names_text(@segment.owners),
    "{@segment.reworded_days}",
    "{@segment.timing.overdue_days}",
  ]
}

// ## For the proofs

spec fn are_from(all: [Line], dossier: Dossier) -> Bool {
  (every line in all {
    line.promise_id == dossier.id
      and line.contract == dossier.contract
      and line.clause == dossier.promise.description.clause
      and line.title == dossier.promise.description.title
      and line.segment.kind.is_past()
      and dossier.segments.has(line.segment)
  })
    and every segment in dossier.segments {
      if segment.kind.is_past() {
        any line in all { line.segment == segment }
      }
    }
}

proof fn are_faithful(all: [Line], dossier: Dossier, db: State, today: Day) {
  require dossier.is_true(db, today) and are_from(all, dossier)
  claim every line in all { line.is_true(db, today) }
  claim has_each_past_day(all, dossier.id, dossier.promise, today)

  truth.no_day_is_missed(dossier.segments, dossier.promise.term.first, dossier.promise.term.last)
}
