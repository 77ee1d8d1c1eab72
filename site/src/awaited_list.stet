// The owners whose statements are still awaited, each with a button that reminds them.
import avatar { Avatar }
import ../../share/days
import ../../share/segments
import ../../src/backlogs { Backlog }
import ../../src/reminders { Awaited }

pub view AwaitedList(owners: [Awaited]) {
  <ul class="awaited" aria-label="Owners with days to answer for">
    for owner in owners {
      Backlog { waiting, overdue, due, .. } = owner.backlog
      <li>
        <Avatar name={owner.name}/>
        <div class="lane-name">
          <strong>{owner.name}</strong>
          <small>"{days.count_text(waiting)} to answer for"</small>
          if overdue + due > 0 {
            <small>
              <span class.danger={overdue > 0}>{segments.lateness_text(overdue, due)}</span>
            </small>
          }
        </div>
        if owner.is_reminded_today {
          <span class="badge success">"Reminded today"</span>
        } else {
          <button
            class="small"
            aria-label="Remind {owner.name}"
            on.click={await Server.reminders.send(owner.id)}
          >
            "Remind"
          </button>
        }
      </li>
    }
  </ul>
}
