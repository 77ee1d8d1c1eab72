import tasks
import server/scenarios { Checkpoint, TestClient, anonymous, checkpoint, kill, start }
import ../share/days { span }
import ./account
import ./helpers/accounts { id_of, invited, mailed_code, signed_in }
import ./helpers/offices { open_office }
import ./helpers/requests { history_of }
import ./main { play }
import ./people
import ./reset

with scenarios

fn invite(admin: TestClient, name: Str, role: Role) {
  admin.send(Server.people.invite(name, "{name.lower_ascii()}@example.com", role))
}

fn accept(name: Str, since: Checkpoint) -> TestClient {
  anonymous().send(Server.reset.set_password(mailed_code(name, since), "a-password"))
  signed_in(name)
}

fn administrators(admin: TestClient) -> List<Text> {
  admin.send(Server.people.list()).filter(it => it.role is :administrator).map(it => Text(it.name))
}

test "when an administrator leaves, the invitees whom they made administrators become owners" {
  play(() => {
    ((dee, dee_id), (flo, flo_id)) =
      (invited("Dee", :administrator), invited("Flo", :administrator))
    ((_, promise), since) = (open_office(), checkpoint())
    invite(dee, "Eve", :administrator)
    invite(dee, "Gus", :owner)
    invite(flo, "Hal", :administrator)
    invite(flo, "Ivy", :owner)
    dee.send(Server.people.set_role(id_of(dee, "Ivy"), :administrator))
    promise.assign(id_of(dee, "Eve"), span("2027-01-01"))
    earlier = history_of(flo)

    flo.send(Server.people.set_disabled(dee_id, true))
    expect administrators(flo) == ["Administrator", "Dee", "Flo", "Hal"]
    added: List<Text> = [
      "Flo: Changed the role of Ivy from administrator to owner.",
      "Flo: Changed the role of Eve from administrator to owner.",
    ]
    expect history_of(flo) == added + earlier

    eve = accept("Eve", since)
    expect eve.get("/timelines.csv").status() == 403
    expect eve.send(Server.people.set_disabled(flo_id, true)) fails e and e.kind is :forbidden
    expect promise.owners() == ["Eve: 1 Jan 2027 onward"]

    flo.send(Server.people.set_disabled(dee_id, false))
    expect administrators(flo) == ["Administrator", "Dee", "Flo", "Hal"]
  })
}

test "so do those of one who's made an owner, until another administrator gives the role back" {
  play(() => {
    ((dee, dee_id), (flo, _)) = (invited("Dee", :administrator), invited("Flo", :administrator))
    since = checkpoint()
    invite(dee, "Eve", :administrator)
    invite(dee, "Gus", :administrator)
    _ = accept("Gus", since)
    _ = mailed_code("Eve", since)
    kill()
    start([])
    flo.send(Server.people.set_role(dee_id, :owner))
    expect administrators(flo) == ["Administrator", "Flo", "Gus"]

    flo.send(Server.people.set_role(id_of(flo, "Eve"), :administrator))
    flo.send(Server.people.set_disabled(dee_id, true))
    expect accept("Eve", since).send(Server.account.me()).is_administrator
  })
}

// ## A model, which is written from NOTES.md

type Who = admin | dee | flo | eve | gus

// `made_by` is who last made them an administrator.
data Seat { role: Role, made_by: Who? = none, has_accepted: Bool = false, has_left: Bool = false }

type Deed = invite(Role) | set_role(Role) | set_left(Bool) | send_again | cancel | accept

// Each is who acts, what they do and to whom.
type Deeds = List<(Who, Deed, Who)> where it.size <= 16

// Returns whether the server accepted it.
fn attempt(admin: TestClient, deed: Deed, name: Str) -> Bool {
  address: Text = "{name}@example.com"
  id = admin.send(Server.people.list()).first_where(it => it.email == address)?.id else ""
  since = checkpoint()
  reply = match deed {
    :invite(role) => admin.post_call(Server.people.invite(name, address, role))
    :set_role(role) => admin.post_call(Server.people.set_role(id, role))
    :set_left(has_left) => admin.post_call(Server.people.set_disabled(id, has_left))
    :send_again | :accept => admin.post_call(Server.people.invite_again(id))
    :cancel => admin.post_call(Server.people.withdraw(id))
  }

  expect reply.status() < 500
  if reply.status() != 200 { return false }
  if deed is :invite(_) | :send_again { _ = mailed_code(name, since) }
  if deed is :accept { _ = accept(name, since) }
  true
}

fn follow(edit seats: Map<Who, Seat>, by: Who, deed: Deed, whom: Who) {
  edit seat = seats.get_or_insert(whom, Seat { role: :owner })
  match deed {
    :invite(role) | :set_role(role) if role != seat.role => (seat.role, seat.made_by) = (role, by)
    :set_left(has_left) => seat.has_left = has_left
    :accept => seat.has_accepted = true
    else => {}
  }

  if deed is :cancel { _ = seats.swap_remove(whom) }
  if deed is :set_role(:owner) | :set_left(true) {
    for who in Who.all {
      if edit seats.get(who) is some(other) and other.made_by == whom and not other.has_accepted {
        other.role = :owner
      }
    }
  }
}

test "no invitee is an administrator on the word of someone who has been removed as one" (
  deeds: Deeds,
  is_leaving: Bool,
) {
  set_time_limit(2m)
  play(() => {
    first = signed_in("admin")
    var seats = Map<Who, Seat>()
    for who in [Who.admin, Who.dee, Who.flo] {
      if who != :admin { _ = invited(who.name, :administrator) }
      seats[who] = Seat { role: :administrator, has_accepted: true }
    }

    opening: List<(Who, Deed, Who)> = [
      (:dee, :invite(:administrator), :eve), (:flo, :invite(:administrator), :gus),
    ]
    removal: Deed = if is_leaving { :set_left(true) } else { :set_role(:owner) }
    closing = Who.all.map(who => (Who.admin, removal, who))
    for (by, deed, whom) in (opening + deeds + closing).filter(step => step.2 != :admin) {
      actor = seats.get(by) else continue
      if actor.role is :owner or actor.has_left or not actor.has_accepted { continue }
      if attempt(signed_in(by.name), deed, whom.name) { follow(edit seats, by, deed, whom) }

      expected = seats.keys().filter(who => seats.get(who)?.role == Role.administrator)[1..]
      expect administrators(first)[1..].sorted() == expected.map(who => Text(who.name)).sorted()
    }
  })
}

test "an invitation that crosses with its sender's removal makes no administrator" {
  set_time_limit(2m)
  play(() => {
    (admin, (dee, dee_id), is_leaving) =
      (signed_in("admin"), invited("Dee", :administrator), each(true, false))
    simulate(only: [], () => {
      _ = tasks.map_index(2, i => {
        if i == 0 {
          return dee.post_call(Server.people.invite("Eve", "eve@example.com", :administrator))
        }

        if is_leaving {
          return admin.post_call(Server.people.set_disabled(dee_id, true))
        }

        admin.post_call(Server.people.set_role(dee_id, :owner))
      })

      expect not administrators(admin).has("Eve")
    })
  })
}
