// Every promise's past, as a file that an administrator can hand to an auditor.
import csv
import time { Date }
import server/backend { Request, Staff, User }
import server/sheets
import server/verbs { Verbs }
import ../share/segments
import ./dossiers { Dossier }
import ./state { database }

pub fn add_download(edit router: backend.Router) {
  router.read("GET /timelines.csv", (staff: Staff, request: Request) => {
    now = Clock.now()
    database.read(request, db => {
      today = db.day_of(now)
      all = dossiers.all(db, User.of_staff(staff), today) catch _ {
        panic("an administrator may see every promise")
      }

      sheets.download("timelines-{Date.from_day_number(today)}.csv", sheet_of(all))
    })
  })
}

fn sheet_of(all: [Dossier]) -> csv.Writer {
  var sheet = csv.Writer.for_people(',', [:words, :words, :words])
  sheet.write_row([
    "Contract", "Clause", "Promise", "First day", "Last day", "Days", "Status", "Owner then",
  ])
  for dossier in all {
    description = dossier.promise.description

    // The sign keeps a spreadsheet from reading clause 7.10 as the number 7.1.
    clause: Text = if description.clause.is_blank() { "" } else { "§{description.clause}" }
    for segment in dossier.segments.filter(it => it.kind.is_past()) {
      sheet.write_row([
        description.contract,
        clause,
        description.title,
        "{Date.from_day_number(segment.span.first)}",
        "{Date.from_day_number(segment.span.last)}",
        "{segment.span.day_count()}",
        segment.kind.label,
        segments.names_text(segment.owners),
      ])
    }
  }

  sheet
}
