// Reminding an owner by email that days are waiting for them. The mail names no promise, since
// what's in a contract should stay behind the sign-in.
import calls
import error
import smtp
import server/backend { After, Now, Staff, Tx, User }
import server/jobs
import server/mail
import ../share/segments { Segment }
import ./account_mail
import ./dossiers
import ./duties { Duty }
import ./mail_settings
import ./state { database, State }

// One owner's gaps, in days, across all their promises. `waiting` leaves out those that aren't due
// yet.
pub data Backlog { waiting: Int = 0, overdue: Int = 0, due: Int = 0 }

fn Backlog.add(edit self, gap: Segment) {
  @waiting += gap.span.day_count() - (gap.not_due_yet()?.day_count() else 0)
  @overdue += gap.timing.overdue_days
  @due += gap.timing.due_days
}

pub data Awaited { key id: Text, name: Text, backlog: Backlog, is_reminded_today: Bool }

// The owners who still have days to answer for and can sign in, with the most overdue first.
export query list(staff: Staff, db: State, now: Now) -> List<Awaited> {
  today = db.day_of(now)
  var backlogs = Map<Text, Backlog>()
  for segment in dossiers.all(db, User.of_staff(staff), today)
      .flat_map(dossier => dossier.segments) {
    if segment.kind is not :unanswered { continue }
    for owner in segment.owners.filter(it => not it.has_left) {
      backlogs.get_or_insert(owner.id, Backlog {}).add(segment)
    }
  }

  backlogs
    .map((id, backlog) => Awaited {
      id,
      name: db.name_of(id),
      backlog,
      is_reminded_today: db.people.get(id)?.reminded_on == today,
    })
    .filter(owner => owner.backlog.waiting > 0)
    .sorted_by(owner => (-owner.backlog.overdue, -owner.backlog.due, -owner.backlog.waiting))
}

// Checking the mail settings needs a port, which a transaction can't use. So this returns `After`.
export mutation send(_: Staff, owner_id: Text) -> After<Reminder, ()> {
  account_mail.check_can_send()
  After(Reminder { owner_id })
}

data Reminder { owner_id: Text }

Reminder is backend.Change {
  fn save(self, staff: Staff, edit db: State, edit tx: Tx) {
    var owner = db.people.get(@owner_id) else fail calls.not_found()
    today = db.day_of(tx.now)
    if owner.has_left { fail calls.invalid("{owner.name} has left.") }
    if owner.reminded_on == today {
      fail calls.invalid("{owner.name} has already been reminded today.")
    }

    theirs = dossiers.assigned_to(db, User.of_staff(staff), @owner_id, today)
    if theirs.all(dossier => Duty(dossier, @owner_id).days_waiting() == 0) {
      fail calls.invalid("Nothing is waiting for {owner.name} any more.")
    }

    owner.reminded_on = today
    db.people.put(@owner_id, owner)
    Reminders {}.add(edit tx, @owner_id, @owner_id)
  }
}

// Each job holds an owner's id.
data Reminders {}

Reminders is jobs.Queue { name = "reminders" }

// Sends the reminders until the server stops. account_mail logs what's wrong with the settings.
pub fn send_queued() {
  (mailer, site_url) = account_mail.read_settings() catch _ { return }
  Reminders {}.run_calls(database, :one_peer, job => mail_to(mailer, site_url, job.value))
}

fn mail_to(mailer: mail_settings.Mailer, site_url: Href, owner_id: Str) {
  owner = database.members().get(owner_id) else return
  if owner.disabled { return }
  address =
    smtp.Address.parse_international(owner.name) else fail jobs.give_up(error.other("bad address"))

  link: Href = "{site_url}/check-in"
  message = smtp.Mail {
    sender: smtp.Mailbox { name: "Vouched", address: mailer.sender },
    to: [smtp.Mailbox { name: "", address }],
    subject: "Please check in on your promises",
    text: "Some days on which you owned a contract promise have no statement yet. Each is a gap until you say whether it was kept.\n\n{link}\n",
  }

  with mail.Transport = mailer.relay { jobs.require_sent(mail.try_send("", message)) }
}
