import server/scenarios { TestClient, anonymous }
import ../share/days { date, span }
import ./main { play }
import ./owners { Office, empty_office }
import ./people { invited }
import ./promises { add_promise, details, reschedule }
import ./statements { say }

with scenarios

// Dee is the administrator, Bo holds nothing, and Ann has said that January was kept on each of the
// three promises.
pub data Firm { office: Office, cy_id: Text, insurance: Office, alarms: Office, permit: Office }

pub fn open_firm() -> Firm {
  office = Office { ..empty_office(), admin: invited("Dee", :administrator).0 }
  cy_id = invited("Cy").1
  insurance = monthly(office, "Insurance", span("2027-01-01"), span("2027-01-01"))
  alarms = monthly(office, "Alarms", span("2027-01-01"), span("2027-01-01", "2027-06-30"))
  alarms.assign(cy_id, span("2027-07-01"))
  permit = monthly(office, "Permit", span("2027-01-01", "2027-01-31"), span("2027-01-01"))
  for it in [insurance, alarms, permit] { say(it, it.ann, :kept, span("2027-01-01", "2027-01-31")) }
  Firm { office, cy_id, insurance, alarms, permit }
}

// Adds a monthly promise, and assigns it to Ann.
fn monthly(office: Office, title: records.Title, term: Span, anns: Span) -> Office {
  added = Office { ..office, promise_id: add_promise(office.admin, title, term) }
  reschedule(added, :monthly)
  added.assign(office.ann_id, anns)
  added
}

// In force from April, and Ann's for April and June.
fn add_audit(office: Office) -> Office {
  audit = monthly(office, "Audit", span("2027-04-01"), span("2027-04-01", "2027-04-30"))
  audit.assign(office.ann_id, span("2027-06-01", "2027-06-30"))
  audit
}

fn anns_list(office: Office, first_day: Str) -> List<Move> {
  office.admin.send(Server.handovers.list(office.ann_id, date(first_day)))
}

fn listed(office: Office, first_day: Str) -> List<Text> {
  anns_list(office, first_day).map(move => "{move.title}: {days.list_text(move.spans)}")
}

// ## The list

test "the list has each promise that's held from the first day on, with those days" {
  play(() => {
    office = open_firm().office
    expect listed(office, "2027-03-15")
      == ["Insurance: 15 Mar 2027 onward", "Alarms: 15 Mar – 30 Jun 2027"]
    expect listed(office, "2027-01-31").last() == "Permit: 31 Jan 2027"
    expect listed(office, "2027-02-01").size == 2

    audit = add_audit(office)
    expect listed(office, "2027-03-15").last() == "Audit: 1–30 Apr 2027 and 1–30 Jun 2027"
    expect listed(office, "2027-04-30").last() == "Audit: 30 Apr 2027 and 1–30 Jun 2027"
    expect listed(office, "2027-07-01") == ["Insurance: 1 Jul 2027 onward"]

    audit.assign(office.ann_id, span("2027-05-01", "2027-05-31"))
    expect listed(office, "2027-03-15").last() == "Audit: 1 Apr – 30 Jun 2027"
  })
}

test "the list gives a contract under its first spelling" {
  play(() => {
    office = empty_office()
    _ = add_promise(office.admin, "Insurance", span("2027-01-01"))
    respelled = details("Alarms", span("2027-01-01"), "depot  LEASE")
    alarms = Office { ..office, promise_id: office.admin.send(Server.promises.add(respelled)) }
    alarms.assign(office.ann_id, span("2027-01-01"))
    expect anns_list(office, "2027-03-15").map(move => move.contract) == ["Depot lease"]
  })
}

test "only an administrator sees the list, even of their own promises" {
  play(() => {
    office = open_firm().office
    listing = Server.handovers.list(office.ann_id, date("2027-03-15"))
    expect each(office.ann, office.bo).send(listing) fails owner and owner.kind is :forbidden
    expect anonymous().send(listing) fails visitor and visitor.kind is :signed_out
  })
}
