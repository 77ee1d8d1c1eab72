import tasks
import server/backend { fake_user }
import server/scenarios { anonymous }
import ../share/days { span }
import ./helpers/accounts { signed_in }
import ./helpers/offices { office_with_gaps }
import ./helpers/sheet_rows { SheetRow, sheet_rows }
import ./helpers/states { tight, with_check_ins }
import ./helpers/test_promises { details }
import ./main { play }
import ./promises

with scenarios

fn stretch_text(row: SheetRow) -> Text {
  SheetRow { first, last, day_count, status, owner, reworded_days, overdue_days, .. } = row
  [first, last, day_count, status, owner, reworded_days, overdue_days].join(",")
}

test "the spreadsheet has every past stretch, and is only for administrators" {
  play(() => {
    (office, _) = office_with_gaps()
    rows = sheet_rows(office.admin)
    for row in rows {
      expect "{row.contract},{row.clause},{row.title}" == "Depot lease,§7.2,Keep the site insured"
    }

    expect rows.map(stretch_text) == [
      "2027-01-01,2027-01-09,9,Kept,Ann,0,0",
      "2027-01-10,2027-01-12,3,Broken,Ann,0,0",
      "2027-01-13,2027-01-29,17,Kept,Ann,0,0",
      "2027-01-30,2027-01-30,1,Gap: no statement,Ann,0,0",
      "2027-01-31,2027-01-31,1,Gap: no owner,Nobody,0,1",
      "2027-02-01,2027-02-02,2,Unknown,Bo,0,0",
      "2027-02-03,2027-02-19,17,Kept,Bo,0,0",
      "2027-02-20,2027-02-28,9,Gap: no statement,Bo,0,0",
    ]
    expect office.ann.get("/timelines.csv").status() == 403
    expect anonymous().get("/timelines.csv").status() == 401
  })
}

test "commas, quotes, a formula and a clause that looks like a number all stay as words" {
  play(() => {
    admin = signed_in("admin")
    var awkward = details(`=SUM(1,2) "net"`, span("2026-01-01", "2026-01-31"), "Smith, Jones")
    awkward.description.clause = "7.10"
    _ = admin.send(Server.promises.add(awkward))
    expect admin.get("/timelines.csv").body.lines()[1..] == [
      `"Smith, Jones","§7.10","'=SUM(1,2) ""net""","2026-01-01","2026-01-31","31","Gap: no owner","Nobody","0","31"`,
    ]
  })
}

// The file is about 50 KB, and with emoji the promises' wording alone is over the limit.
test "the spreadsheet takes no room for wording, however the stretches are spread" {
  (promise_count, weeks) = each((1, 260), (20, 13), (130, 2))
  wordings: List<records.Prose> = ["", "a".repeat(4_000), "😀".repeat(4_000)]
  sheets = wordings.map(wording => {
    db = with_check_ins(promise_count, weeks, wording)
    tasks.isolated(limits: tight, () => {
      var sheet = sheet_of(fake_user("ann"), db, days.day("2027-03-01"))
      sheet.take_text()
    })
  })

  expect sheets.all(sheet => sheet == sheets[0]) and sheets[0].lines().size == 1 + 520
}
