import calls { Edit, Seen }
import server/access_test { Customer }
import server/request_search
import server/scenarios { TestClient, anonymous }
import server/two_worlds
import ../share/days { span }
import ./company
import ./handovers
import ./helpers/accounts { id_of, invited, signed_in }
import ./helpers/offices { Office, empty_office, open_office }
import ./helpers/requests { handover_call, move_to }
import ./helpers/test_promises { TestPromise, add_promise, details }
import ./history
import ./main { play }
import ./people
import ./withdrawals
import ./promises { Contents, Details }
import ./records { Assignment }
import ./statements { CheckIn }
import ./owners
import ./reminders

// This fails if an owner can see or change what's another's, or use what's only for administrators.
// It finds each export by itself.
test "each route keeps users apart" with scenarios {
  set_time_limit(5m)
  access_test.run(play, set_up_users, [
    :shared("/_calls/account/join"),
    :shared("/_calls/reset/*"),
  ])
}

// The test above lets a `:shared` route send anything. This one plays a scene twice, changing only
// a secret, and fails if any route then sends an outsider something different. Copy it for each
// thing that your app hides, such as a private title or a bid.
test "only an administrator can tell what someone's email address is" with scenarios {
  set_time_limit(5m)
  two_worlds.run(play, worlds => {
    (Office { admin, bo, bo_id, .. }, promise) = open_office()
    outsiders = [copy bo, anonymous()]
    _ = worlds.secretly_either(
      owner: admin,
      outsiders: outsiders,
      () => admin.post_call(Server.people.invite("Cy", "cy@example.com", :owner)),
      () => admin.post_call(Server.people.invite("Cy", "cyrus@example.com", :owner)),
    )

    guess = details("Keep the site insured", span("2027-01-01"))
    for outsider in outsiders { pry(outsider, promise.id, guess, bo_id) }
  })
}

test "an owner can't tell that a promise which isn't theirs was broken" with scenarios {
  set_time_limit(5m)
  two_worlds.run(play, worlds => {
    (office, promise) = open_office()
    promise.assign(office.ann_id, span("2027-01-01"))
    bos_promise = add_promise(office.admin, "Test the alarms", span("2027-01-01"))
    bos_promise.assign(office.bo_id, span("2027-01-01"))
    admitting = promise.statement_call(:broken, span("2027-01-05", "2027-01-09"), "It lapsed")
    _ = worlds.secretly(
      owner: office.ann,
      outsiders: [office.bo, anonymous()],
      () => office.ann.post_call(admitting),
    )
    expect office.bo.send(admitting) fails e and e.kind is :not_found
  })
}

// The hidden promise comes first in Bo's contract, and spells its name differently. Bo was once
// assigned to it by mistake.
test "an owner can't tell that a promise which isn't theirs exists" with scenarios {
  set_time_limit(5m)
  two_worlds.run(play, worlds => {
    office = empty_office()
    secret = details("Pay the penalty", span("2026-01-01"), "DEPOT LEASE")
    outsiders = [copy office.bo, anonymous()]
    added = worlds.secretly(owner: office.admin, outsiders: outsiders, () => {
      reply = office.admin.post_call(Server.promises.add(secret))
      hidden = TestPromise { id: reply.text_at(""), admin: office.admin }
      hidden.assign(office.bo_id, span("2026-01-01"))
      office.admin.send(Server.owners.remove(hidden.id, Seen.of(hidden.assignment(0))))
      hidden.assign(office.ann_id, span("2026-01-01"))
      hidden.say(office.ann, :broken, span("2027-01-05", "2027-01-09"), "It lapsed")
      reply
    })

    bos = add_promise(office.admin, "Test the alarms", span("2027-01-01"))

    bos.assign(office.bo_id, span("2027-01-01"))
    bos.assign(office.ann_id, span("2027-02-01"))
    bos.say(office.bo, :kept, span("2027-01-01", "2027-01-31"))
    for outsider in outsiders { pry(outsider, added.text_at(""), secret, office.ann_id) }
  })
}

test "an owner can't tell that a promise was deleted, even one that was theirs" with scenarios {
  set_time_limit(5m)
  two_worlds.run(play, worlds => {
    office = empty_office()
    secret = details("Pay the penalty", span("2026-01-01"))
    outsiders = [copy office.bo, anonymous()]
    added = worlds.secretly(owner: office.admin, outsiders: outsiders, () => {
      reply = office.admin.post_call(Server.promises.add(secret))
      hidden = TestPromise { id: reply.text_at(""), admin: office.admin }
      hidden.assign(office.bo_id, span("2026-01-01"))
      contents = Contents { details: secret, assignments: [hidden.assignment(0)] }
      office.admin.send(Server.promises.delete(hidden.id, Seen.of(contents)))
      _ = office.admin.send(Server.history.of_deleted(hidden.id))
      reply
    })

    for outsider in outsiders { pry(outsider, added.text_at(""), secret, office.ann_id) }
  })
}

test "only an administrator can tell what's in the company's history" with scenarios {
  set_time_limit(5m)
  two_worlds.run(play, worlds => {
    (Office { admin, ann_id, bo, bo_id, .. }, promise) = open_office()
    outsiders = [copy bo, anonymous()]
    renaming = Server.people.rename(ann_id, Edit.of("Ann", "Ann Lee"))
    _ = worlds.secretly(owner: admin, outsiders: outsiders, () => admin.post_call(renaming))

    guess = details("Keep the site insured", span("2027-01-01"))
    for outsider in outsiders { pry(outsider, promise.id, guess, bo_id) }
  })
}

// Sends the writes whose arguments have to agree, which `two_worlds` can't make up. Their replies
// are compared.
fn pry(outsider: TestClient, promise_id: Str, guess: Details, person_id: Str) {
  assignment = Assignment { id: "a", owner_id: person_id, span: span("2027-01-01") }
  dates = assignment.span.dates()
  check_in = CheckIn { first: dates.first, last: dates.first, verdict: :kept, note: "" }
  _ = outsider.post_call(Server.statements.make(promise_id, Seen.of(guess.description), check_in))
  _ = outsider.post_call(Server.withdrawals.withdraw(promise_id, "s", "A slip"))
  _ = outsider.post_call(Server.promises.change(promise_id, Edit.of(guess, guess)))
  contents = Contents { details: guess, assignments: [] }
  _ = outsider.post_call(Server.promises.delete(promise_id, Seen.of(contents)))
  _ = outsider.post_call(Server.owners.change_dates(promise_id, "a", Edit.of(dates, dates)))
  _ = outsider.post_call(
    Server.owners.hand_over(promise_id, Seen.of(assignment), person_id, dates.first)
  )
  _ = outsider.post_call(Server.owners.remove(promise_id, Seen.of(assignment)))
  _ = outsider.post_call(Server.handovers.hand_over(person_id, "b", dates.first, Seen.of("")))
  _ = outsider.post_call(Server.reminders.send(person_id))
  _ = outsider.post_call(Server.company.set_time_zone(Edit.of(some("UTC"), some("Asia/Tokyo"))))
}

test "no request breaks a rule or panics" (seed: request_search.Seed) with scenarios {
  set_time_limit(5m)

  // Nobody can join without an invitation, and a replay can't follow the code in a mailed link.
  // src/account.tests and src/reset.tests have scenes for these two.
  request_search.run(play, seed, set_up_for_search, except: [
    "POST /_calls/account/join",
    "POST /_calls/reset/set_password",
  ])
}

// This is called for each of two users, on one server. If the test can't make an export work, it
// prints a line to add here, and a release waits for that.
fn set_up_users(name: Str) -> Customer {
  ((user, user_id), signed_out, admin) =
    (invited(name), invited("old-{name}").0, signed_in("admin"))
  expect signed_out.post("/_calls/sign_out", "").status() == 204
  ((leaver, leaver_id), (heir, heir_id)) =
    (invited("left-{name}", :administrator), invited("next-{name}"))
  promise = add_promise(admin, "Insure {name}", span("2027-01-01"))
  office = Office { admin, ann: user, ann_id: user_id, bo: heir, bo_id: heir_id }
  promise.assign(user_id, span("2027-01-01"))
  promise.assign(leaver_id, span("2027-01-01"))
  use_every_feature(office, promise, name)
  Customer {
    people: [user],
    staff: [copy admin],  // They may see every user's data.
    staff_only: [
      "/_calls/owners/*", "/timelines.csv", "/_calls/reminders/*", "/_calls/company/*",
      "/_calls/findings/*", "/_calls/people/*", "/_calls/promises/*", "/_calls/history/of_deleted",
      "/_calls/handovers/*",
    ],
    refused: [(signed_out, "/_calls/account/me")],
    leavers: [(leaver, admin.new_call(Server.people.set_disabled(leaver_id, true)))],
  }
}

// The searches copy these requests, since they're unlikely to come upon ones that work.
fn use_every_feature(office: Office, promise: TestPromise, name: Str) {
  Office { admin, ann, bo_id, .. } = office
  mistaken = ann.send(promise.statement_call(:unknown, span("2027-01-08", "2027-01-12")))
  ann.send(Server.withdrawals.withdraw(promise.id, mistaken, "{name} slipped"))
  promise.say(ann, :kept, span("2027-01-05", "2027-01-09"), "{name} checked")

  move_to(admin, "Europe/Berlin")
  promise.change("Insure {name}", span("2027-01-01", "2029-12-31"))
  mistake = details("Guard {name}", span("2027-01-01"))
  mistake_id = admin.send(Server.promises.add(mistake))
  contents = Contents { details: mistake, assignments: [] }
  admin.send(Server.promises.delete(mistake_id, Seen.of(contents)))
  _ = admin.send(Server.history.of_deleted(mistake_id))
  admin.send(Server.people.set_role(bo_id, :administrator))
  admin.send(Server.people.invite("new-{name}", "new-{name}@example.com", :owner))
  admin.send(Server.people.invite_again(id_of(admin, "new-{name}")))
  promise.change_dates(0, span("2027-01-02"))

  // The access test can only try a request that works just once if it's the set-up's last. It finds
  // its own for the other such routes.
  promise.hand_over(promise.assignment(1), bo_id, "2027-06-01")
}

// Adds the requests that the request search doesn't find by itself. Each is about the first row of
// a list, whose id a replay can follow.
fn set_up_for_search(name: Str) -> Customer {
  customer = set_up_users(name)
  admin = copy customer.staff[0]
  admin_id = id_of(admin, "admin")
  _ = admin.send(Server.people.rename(admin_id, Edit.of("Administrator", "Pat")))
  _ = admin.send(Server.people.rename(admin_id, Edit.of("Pat", "Administrator")))
  move_to(admin, "Asia/Tokyo")

  promise = add_promise(admin, "Heat {name}", span("2027-01-01"))
  promise.assign(admin_id, span("2027-01-01"))
  admin.send(Server.owners.remove(promise.id, Seen.of(promise.assignment(0))))

  promise.assign(admin_id, span("2027-04-01"))
  admin.send(handover_call(admin, admin_id, id_of(admin, name), "2027-05-01"))
  customer
}
