// The days that are waiting for the user's word.
import icons { Icon }
import ../../share/days { Day, Span }
import ../../share/segments { Kind, Segment }
import ../../src/duties { Duty }
import ./check_in_form { CheckInDialog }
import ./drawing { Axis, KindLabel, Strip }
import ./layout { Shell }
import ./paged { Paged }
import ./promise_screen { source }
import ./scale { Scale }

view CheckInScreen(edit page: Int = 1) at "/check-in" in Shell {
  live worklist = await Server.duties.worklist(@page)
  live waiting = @worklist.days_waiting
  live not_due_yet = @worklist.days_not_due_yet

  // The dialog isn't in its card, which someone else's check-in can move to another page.
  var speaking_for: (Duty, Span)? = none

  <title>"Check in"</title>
  <header>
    <hgroup>
      <h1>"Check in"</h1>
      <p>
        if @waiting > 0 {
          "You have {days.count_text(@waiting)} to answer for. Each is a gap until you do."
        } else if @not_due_yet > 0 {
          "Nothing is due yet."
        } else {
          "Nothing is waiting for you."
        }
      </p>
      if @not_due_yet > 0 {
        <p>"You can also check in early for {days.count_text(@not_due_yet)}."</p>
      }
    </hgroup>
  </header>
  if @worklist.entries.is_empty() {
    <p class="empty">"Once you've held a promise for a whole day, you can check in on it here."</p>
  }
  <Paged position={@worklist.position.value} on.change={@page = value}>
    for entry in @worklist.entries key entry.duty.promise_id {
      <DutyCard
        duty={entry.duty}
        timeline={entry.timeline}
        today={@worklist.today}
        on.pick={@speaking_for = (entry.duty, value)}
      />
    }
  </Paged>
  if @speaking_for is some((picked, span)) {
    latest = @worklist.entries.first_where(it => it.duty.promise_id == picked.promise_id)?.duty
    <CheckInDialog duty={latest else picked} suggested={span} on.close={@speaking_for = none}/>
  }
}

view DutyCard(duty: Duty, timeline: [Segment], today: Day, on.pick: Span) {
  live scale = Scale(:all_time, duty.held.first()?.first else today, today)

  <article class="card duty">
    <header class="row">
      <div class="lane-name">
        <a href="/promises/{duty.promise_id}">{duty.description.title}</a>
        <small>{source(duty.description)}</small>
      </div>
      <button
        class="link"
        aria-label="Speak for other days of {duty.description.title}"
        on.click={if check_in_form.suggested_days(duty) is some(span) { on.pick(span) }}
      >
        "Speak for other days"
      </button>
    </header>
    <div>
      <Axis scale={@scale}/>
      <Strip promise_id={duty.promise_id} timeline={timeline} scale={@scale}/>
    </div>
    <ul class="list">
      for span in duty.unanswered key span.first {
        <OpenDays duty={duty} kind={:unanswered} span={span} on.pick={on.pick(span)}/>
      }
      for span in duty.unknown key span.first {
        <OpenDays duty={duty} kind={:unknown} span={span} on.pick={on.pick(span)}/>
      }
      if duty.unanswered.is_empty() {
        <li class="success">
          <Icon name={icons.circle_check}/>"Every day that you held has a statement."
        </li>
      }
    </ul>
  </article>
}

view OpenDays(duty: Duty, kind: Kind, span: Span, on.pick) {
  live verb = if kind is :unknown { "Settle" } else { "Check in" }

  <li>
    <div>
      <strong>{span.text()}</strong>
      <small><KindLabel kind={kind}/>" · {days.count_text(span.day_count())}"</small>
      for part in duty.overdue.filter(it => span.contains(it)) key part.first {
        <Urgency span={part} tone="danger" label="Overdue"/>
      }
      for due in duty.due.filter(it => span.contains(it.span)) key due.span.first {
        <Urgency span={due.span} tone="warning" label="Due by {days.day_text(due.deadline)}"/>
      }
      for part in duty.not_due_yet.filter(it => span.contains(it)) key part.first {
        <Urgency span={part} tone="" label="Not due yet"/>
      }
    </div>
    <button
      class.primary={kind is :unanswered}
      aria-label="{@verb} {span.text()}"
      on.click={on.pick()}
    >
      {@verb}
    </button>
  </li>
}

view Urgency(span: Span, tone: Literal, label: Str) {
  <p class="urgency">"{span.text()} "<span class="badge {tone}">{label}</span></p>
}
