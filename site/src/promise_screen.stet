// One promise: its timeline, the statements that it's joined from, and its owners.
import time { Date }
import ../../share/days { Span }
import ../../share/totals { Totals }
import ../../src/history
import ../../src/promise_view
import ../../src/records { Description }
import ./check_in_form { CheckInDialog }
import ./figures { Figures }
import ./gap_list { GapList }
import ./history_list { HistoryList }
import ./layout { Shell }
import ./owner_list { OwnerList }
import ./promise_chart { PromiseChart }
import ./promise_forms { PromiseButtons }
import ./scale { Zoom }
import ./statement_list { StatementList }

view PromiseScreen(
  id: Text,
  edit zoom: Zoom = :all_time,
  edit day: Date? = none,
) at "/promises/{id}" in Shell {
  live promise = await Server.promise_view.get(id)
  live events = await Server.history.of_promise(id)
  live description = @promise.description
  var speaking_for: Span? = none

  <title>{@description.title}</title>
  <header>
    <hgroup>
      <h1>{@description.title}</h1>
      <p>"{source(@description)} · In force {@promise.term.text()}"</p>
      <p class="schedule">{@promise.schedule.text()}</p>
    </hgroup>
    <div class="row">
      if @promise.may_change { <PromiseButtons promise={@promise}/> }
      if check_in_form.suggested_days(@promise.duty) is some(suggested) {
        <button class="primary" on.click={@speaking_for = suggested}>"Check in"</button>
      }
    </div>
  </header>
  if not @description.wording.is_blank() {
    <blockquote class="prose">{@description.wording}</blockquote>
  }
  <Figures totals={Totals(@promise.segments)}/>
  <PromiseChart promise={@promise} zoom={edit @zoom} day={@day?.day_number()}/>
  <div class="columns">
    <StatementList promise={@promise} day={edit @day}/>
    <div class="stack aside">
      <GapList promise={@promise}/>
      <OwnerList promise={@promise}/>
      <HistoryList events={@events}/>
    </div>
  </div>
  if @speaking_for is some(span) {
    <CheckInDialog duty={@promise.duty} suggested={span} on.close={@speaking_for = none}/>
  }
}

pub fn source(description: Description) -> Text {
  Description { contract, clause, .. } = description
  if clause.is_blank() { contract } else { "{contract}, clause {clause}" }
}
