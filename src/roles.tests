import server/scenarios { Checkpoint, TestClient, anonymous, checkpoint, kill, start }
import ../share/days { span }
import ./account { mailed_code, signed_in }
import ./company { history_of }
import ./main { play }
import ./owners { Office, open_office }
import ./people { id_of, invited }
import ./reset

with scenarios

fn invite(admin: TestClient, name: Str, role: Role) {
  admin.send(Server.people.invite(name, "{name.lower_ascii()}@example.com", role))
}

fn accept(name: Str, since: Checkpoint) -> TestClient {
  anonymous().send(Server.reset.set_password(mailed_code(name, since), "a-password"))
  signed_in(name)
}

fn administrators(admin: TestClient) -> List<Text> {
  admin.send(Server.people.list()).filter(it => it.role is :administrator).map(it => Text(it.name))
}

test "when an administrator leaves, the invitees whom they made administrators become owners" {
  play(() => {
    ((dee, dee_id), (flo, flo_id)) =
      (invited("Dee", :administrator), invited("Flo", :administrator))
    (office, since) = (open_office(), checkpoint())
    invite(dee, "Eve", :administrator)
    invite(dee, "Gus", :owner)
    invite(flo, "Hal", :administrator)
    invite(flo, "Ivy", :owner)
    dee.send(Server.people.set_role(id_of(dee, "Ivy"), :administrator))
    office.assign(id_of(dee, "Eve"), span("2027-01-01"))
    earlier = history_of(flo)

    flo.send(Server.people.set_disabled(dee_id, true))
    expect administrators(flo) == ["Administrator", "Dee", "Flo", "Hal"]
    added: List<Text> = [
      "Flo: Changed the role of Ivy from administrator to owner.",
      "Flo: Changed the role of Eve from administrator to owner.",
    ]
    expect history_of(flo) == added + earlier

    eve = accept("Eve", since)
    expect eve.get("/timelines.csv").status() == 403
    expect eve.send(Server.people.set_disabled(flo_id, true)) fails e and e.kind is :forbidden
    expect office.owners() == ["Eve: 1 Jan 2027 onward"]

    flo.send(Server.people.set_disabled(dee_id, false))
    expect administrators(flo) == ["Administrator", "Dee", "Flo", "Hal"]
  })
}

test "so do those of one who's made an owner, until another administrator gives the role back" {
  play(() => {
    ((dee, dee_id), (flo, _)) = (invited("Dee", :administrator), invited("Flo", :administrator))
    since = checkpoint()
    invite(dee, "Eve", :administrator)
    invite(dee, "Gus", :administrator)
    _ = accept("Gus", since)
    _ = mailed_code("Eve", since)
    kill()
    start([])
    flo.send(Server.people.set_role(dee_id, :owner))
    expect administrators(flo) == ["Administrator", "Flo", "Gus"]

    flo.send(Server.people.set_role(id_of(flo, "Eve"), :administrator))
    flo.send(Server.people.set_disabled(dee_id, true))
    expect accept("Eve", since).send(Server.account.me()).is_administrator
  })
}
