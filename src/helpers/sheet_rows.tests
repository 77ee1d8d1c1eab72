// Reading the spreadsheet back.
import csv
import server/scenarios { TestClient }

// A row's cells, as they're written.
pub data SheetRow {
  contract: Text,
  clause: Text,
  title: Text,
  first: Text,
  last: Text,
  day_count: Text,
  status: Text,
  owner: Text,
  reworded_days: Text,
  overdue_days: Text,
}

const headings: List<Text> = [
  "Contract", "Clause", "Promise", "First day", "Last day", "Days", "Status", "Owner then",
  "Days kept under earlier words", "Days overdue",
]

// Downloads it, checks its headings, and gives the rows under them.
pub fn sheet_rows(admin: TestClient) -> List<SheetRow> {
  rows = csv.rows(admin.get("/timelines.csv").body.replace("\u{feff}", ""), ',') catch _ {
    panic("that isn't CSV")
  }

  expect rows[0] == headings
  rows[1..].map(row => {
    [contract, clause, title, first, last, day_count, status, owner, reworded_days, overdue_days] =
      row else panic("a row has a cell under each heading")
    SheetRow {
      contract,
      clause,
      title,
      first,
      last,
      day_count,
      status,
      owner,
      reworded_days,
      overdue_days,
    }
  })
}
