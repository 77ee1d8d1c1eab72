// What a scene asks of the server without opening a tab. `Server.FILE.NAME(…)` makes the call that
// the page would. A client's `send` sends it and returns the result, or fails as it would on the
// page. `post_call` returns the whole reply.
import calls { Edit, ExportCall, Seen }
import server/scenarios { TestClient }
import ../../share/days { Span, date }
import ../company
import ../handovers
import ../people
import ../records { Assignment, Description, Name, Prose, Title, Verdict }
import ./accounts { id_of }

// `name` is the one in their address.
pub fn give_name(staff: TestClient, name: Str, new_name: Name) {
  id = id_of(staff, name)
  was = staff.send(Server.people.list()).first_where(it => it.id == id)?.name
    else panic("not listed")
  _ = staff.send(Server.people.rename(id, Edit.of(was, new_name)))
}

pub fn move_to(admin: TestClient, time_zone: Str) {
  was = admin.send(Server.company.settings()).time_zone
  _ = admin.send(Server.company.set_time_zone(Edit.of(some(was), some(Text(time_zone)))))
}

pub fn history_of(admin: TestClient) -> List<Text> {
  admin.send(Server.company.history(1)).entries.map(it => "{it.by}: {it.lines.join(" ")}")
}

// The call that confirms the list as it is now.
pub fn handover_call(
  admin: TestClient,
  old_owner_id: Str,
  new_owner_id: Str,
  first_day: Str,
) -> ExportCall<()> {
  seen = Seen.of(admin.send(Server.handovers.plan(old_owner_id, date(first_day))).digest)
  Server.handovers.hand_over(old_owner_id, new_owner_id, date(first_day), seen)
}
