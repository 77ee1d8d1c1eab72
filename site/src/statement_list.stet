// What has been said about a promise, latest days first, or just what was said about one day.
import time { Date }
import ../../share/days { Day }
import ../../share/segments { Segment }
import ../../src/promise_view { PromiseView, ShownStatement }
import ./drawing { KindLabel }
import ./withdraw_form { WithdrawDialog }

pub view StatementList(promise: PromiseView, edit day: Date?) {
  live picked = @day?.day_number()
  live listed = promise.statements
    .filter(it => @picked is none or it.span.has(@picked else 0))
    .sorted_by(it => it.span.first)
    .reversed()

  <section class="wide statements">
    <header>
      <h2>"Statements"</h2>
      <label class="inline">"Look up a day" <input type="date" value={edit @day}/></label>
    </header>
    if @picked is some(picked) {
      <div class="alert banner day-answer" role="status">
        <DayAnswer timeline={promise.segments} day={picked}/>
        <button class="link end" on.click={@day = none}>"Show every day"</button>
      </div>
    }
    if @listed.is_empty() {
      <p class="empty">
        if @picked is none {
          "Nobody has checked in yet."
        } else {
          "Nobody has spoken for that day."
        }
      </p>
    }
    <ul class="list">
      for statement in @listed {
        <StatementRow statement={statement} promise={promise}/>
      }
    </ul>
  </section>
}

view DayAnswer(timeline: [Segment], day: Day) {
  <strong>{days.day_text(day)}</strong>
  if timeline.first_where(segment => segment.span.has(day)) is some(segment) {
    <KindLabel kind={segment.kind}/>
    if not segment.owners.is_empty() {
      <span>"Held by {segments.names_text(segment.owners)}"</span>
    }
  } else {
    <span>"The promise isn't in force on that day."</span>
  }
}

view StatementRow(statement: ShownStatement, promise: PromiseView) {
  var is_withdrawing = false

  <li>
    <div class="statement" class.withdrawn={statement.withdrawal is not none}>
      <p class="row">
        <KindLabel kind={statement.kind}/>
        <strong>{statement.span.text()}</strong>
        <span class="muted">{days.count_text(statement.span.day_count())}</span>
      </p>
      if not statement.note.is_blank() { <p class="prose">{statement.note}</p> }
      if statement.withdrawal is some(withdrawal) {
        <p class="remark prose">
          "Withdrawn by {withdrawal.by.name} on {days.day_text(withdrawal.day)}: {withdrawal.reason}"
        </p>
      } else {
        for segment in outranking(statement, promise.segments) key segment.span.first {
          <p class="remark">"Outranked by “{segment.kind.name}” for {segment.span.text()}"</p>
        }
      }
      if statement.is_reworded_since {
        <p class="remark">"Made before the promise was reworded. Its history has the old words."</p>
      }
      <small>"{statement.author.text()}, on {days.day_text(statement.made_on)}"</small>
    </div>
    if statement.may_withdraw {
      <button
        class="ghost small"
        aria-label="Withdraw {statement.kind.name}, {statement.span.text()}"
        on.click={@is_withdrawing = true}
      >
        "Withdraw"
      </button>
    }
    if @is_withdrawing {
      <WithdrawDialog
        promise_id={promise.id}
        statement={statement}
        on.close={@is_withdrawing = false}
      />
    }
  </li>
}

// The parts of the statement's days on which the timeline says something else.
fn outranking(statement: ShownStatement, timeline: [Segment]) -> List<Segment> {
  timeline
    .filter(segment => segment.kind.is_past() and segment.kind != statement.kind)
    .filter_map(segment => {
      Segment { ..segment, span: try segment.span.overlap(statement.span) }
    })
}
