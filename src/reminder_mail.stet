// Mailing a reminder. It names no promise, since what's in a contract should stay behind the
// sign-in.
import error
import smtp
import tasks
import server/backend { Tx }
import server/jobs
import server/mail
import server/rules
import ../share/days
import ../share/segments
import ./account_mail
import ./backlogs { Backlog }
import ./mail_settings { Mailer }
import ./state { database, State }
import ./truth

pub type Cause = by_hand | automatic

// Each cause has a queue, whose jobs hold an owner's id.
data Reminders {}
data AutomaticReminders {}

Reminders is jobs.Queue { name = "reminders" }
AutomaticReminders is jobs.Queue { name = "automatic_reminders" }

pub fn queue(edit db: State, edit tx: Tx, owner_id: Str, cause: Cause) {
  proved require db.is_here(owner_id) and not db.is_reminded_since(owner_id, db.day_of(tx.now))
  proved require cause is :by_hand or truth.is_behind(db, owner_id, db.day_of(tx.now))

  today = db.day_of(tx.now)
  _ = db.people.update(owner_id, owner => { owner.reminded_on = today })
  match cause {
    :by_hand => Reminders {}.add(edit tx, owner_id, owner_id)
    :automatic => AutomaticReminders {}.add(edit tx, owner_id, owner_id)
  }
}

// Sends the reminders until the server stops. account_mail logs what's wrong with the settings.
pub fn send_queued(cause: Cause) {
  (mailer, site_url) = account_mail.read_settings() catch _ { return }
  match cause {
    :by_hand => Reminders {}.run_calls(
      database,
      :one_peer,
      job => mail_to(mailer, site_url, job.value, cause),
    )
    :automatic => AutomaticReminders {}.run_calls(
      database,
      :one_peer,
      job => mail_to(mailer, site_url, job.value, cause),
    )
  }
}

// A job can be run twice, or on a later day beside a newer one. So the mail is recorded before it's
// sent, and that's only undone if the relay surely didn't take it.
fn mail_to(mailer: Mailer, site_url: Href, owner_id: Str, cause: Cause) {
  claim mail.try_send.calls.size <= 1
  claim before mail.try_send(_, _) {
    any take_turn(_, id, why, _) returned taken {
      id == owner_id and why == cause and taken is not none
    }
  }

  owner = database.members().get(owner_id) else return
  if owner.disabled { return }
  address =
    smtp.Address.parse_international(owner.name) else fail jobs.give_up(error.other("bad address"))

  turn = database.change(rules.no_caller(), (db, tx) => take_turn(edit db, owner_id, cause, tx.now))
    else return
  message = smtp.Mail {
    sender: smtp.Mailbox { name: "Vouched", address: mailer.sender },
    to: [smtp.Mailbox { name: "", address }],
    subject: "Please check in on your promises",
    text: text_of(turn.backlog, site_url),
  }

  verdict = with mail.Transport = mailer.relay { mail.try_send("", message) }
  if verdict is :retry(_) | :busy(_) {
    tasks.uncanceled(10s, () => {
      database.change(rules.no_caller(), (db, _) => give_back(edit db, owner_id, turn))
    })
  }

  jobs.require_sent(verdict)
}

fn text_of(backlog: Backlog, site_url: Href) -> Text {
  link: Href = "{site_url}/check-in"
  var numbers: Text = "{days.count_text(backlog.waiting)} to answer for"
  if backlog.overdue + backlog.due > 0 {
    numbers.add(", with {segments.lateness_text(backlog.overdue, backlog.due)}")
  }

  "Some days on which you owned a contract promise have no statement yet. Each is a gap until you say whether it was kept.\n\nYou have {numbers}.\n\n{link}\n"
}

// An owner's one mail of the day. `earlier` is when they had the one before.
pub data Turn { at: Moment, earlier: Moment?, backlog: Backlog }

// Returns none if they've had today's mail, or no longer need one.
pub fn take_turn(edit db: State, owner_id: Str, cause: Cause, now: Moment) -> Turn? {
  claim if result is not none {
    (old db).people.row(owner_id) is some(was)
      and (if was.mailed_at is some(earlier) { (old db).day_of(earlier) < (old db).day_of(now) })
      and db.people.row(owner_id)?.mailed_at == now
      and (cause is :by_hand or truth.is_behind(old db, owner_id, (old db).day_of(now)))
  }

  var owner = try db.people.get(owner_id)
  (today, earlier) = (db.day_of(now), owner.mailed_at)
  if earlier is some(mailed_at) and db.day_of(mailed_at) >= today { return none }
  backlog = backlogs.of_owner(db, owner_id, today)
  day_count = if cause is :automatic { backlog.overdue + backlog.due } else { backlog.waiting }
  if day_count == 0 { return none }

  owner.mailed_at = now
  db.people.put(owner_id, owner)
  Turn { at: now, earlier, backlog }
}

fn give_back(edit db: State, owner_id: Str, turn: Turn) {
  _ = db.people.update(owner_id, owner => {
    if owner.mailed_at == turn.at { owner.mailed_at = turn.earlier }
  })
}
