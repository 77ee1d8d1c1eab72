// Who has changed a promise or its owners.
import ../../share/days
import ../../src/history { Event }

pub view HistoryList(events: [Event]) {
  <details class="history">
    <summary>"History ({events.size})"</summary>
    <EventList events={events}/>
  </details>
}

pub view EventList(events: [Event]) {
  <ul class="list">
    for happened in events {
      <li>
        <div>
          for i, change in happened.changes key i { <p class="prose">{change}</p> }
          <small>"{happened.by}, on {days.day_text(happened.day)}"</small>
        </div>
      </li>
    }
  </ul>
}
