// The owners whose days are waiting, whom an administrator can remind by hand.
import calls
import server/backend { After, Now, Staff, Tx, User }
import ../share/days { Day }
import ./account_mail
import ./backlogs { Backlog }
import ./reminder_mail
import ./state { State }

pub data Awaited { key id: Text, name: Text, backlog: Backlog, is_reminded_today: Bool }

// The owners who still have days to answer for and can sign in, with the most overdue first.
export query list(staff: Staff, db: State, now: Now) -> List<Awaited> {
  awaited(User.of_staff(staff), db, db.day_of(now))
}

fn awaited(user: User, db: State, today: Day) -> List<Awaited> {
  backlogs.by_owner(db, user, today)
    .map((id, backlog) => Awaited {
      id,
      name: db.name_of(id),
      backlog,
      is_reminded_today: db.is_reminded_since(id, today),
    })
    .filter(owner => owner.backlog.waiting > 0)
    .sorted_by(owner => (-owner.backlog.overdue, -owner.backlog.due, -owner.backlog.waiting))
}

// Checking the mail settings needs a port, which a transaction can't use. So this returns `After`.
export mutation send(_: Staff, owner_id: Text) -> After<Reminder, ()> {
  account_mail.check_can_send()
  After(Reminder { owner_id })
}

data Reminder { owner_id: Text }

Reminder is backend.Change {
  fn save(self, _: Staff, edit db: State, edit tx: Tx) {
    owner = db.people.get(@owner_id) else fail calls.not_found()
    today = db.day_of(tx.now)
    if owner.has_left { fail calls.invalid("{owner.name} has left.") }
    if db.is_reminded_since(@owner_id, today) {
      fail calls.invalid("{owner.name} has already been reminded today.")
    }

    if backlogs.of_owner(db, @owner_id, today).waiting == 0 {
      fail calls.invalid("Nothing is waiting for {owner.name} any more.")
    }

    reminder_mail.queue(edit db, edit tx, @owner_id, :by_hand)
  }
}
