// The totals above the board and above each promise. They count every past day, drawn or not.
import ../../share/days
import ../../share/segments { Kind }
import ../../share/totals { Tally, Totals }

pub view Figures(totals: Totals) {
  <dl class="stats">
    <div>
      <dt><span class="swatch kind-kept"></span>"Vouched for"</dt>
      <dd>{totals.percent_kept().map(percent => "{percent}%") else "–"}</dd>
      <dd>
        "{totals.kept.day_count.with_commas()} of {days.count_text(totals.past_days())} so far"
      </dd>
      if totals.rewording_text() is some(warning) { <dd class="warning">{warning}</dd> }
    </div>
    <Figure kind={:unanswered} tally={totals.unanswered}/>
    <Figure kind={:unowned} tally={totals.unowned}/>
    <Figure kind={:broken} tally={totals.broken}/>
    <Figure kind={:unknown} tally={totals.unknown}/>
    <div class="overdue">
      <dt>"Overdue"</dt>
      <dd class.danger={totals.overdue_days > 0}>{days.count_text(totals.overdue_days)}</dd>
      <dd>"of {totals.gap_days().with_commas()} in gaps"</dd>
    </div>
  </dl>
}

view Figure(kind: Kind, tally: Tally) {
  <div>
    <dt><span class="swatch kind-{kind.name}"></span>{kind.label}</dt>
    <dd>{days.count_text(tally.day_count)}</dd>
    <dd>
      if tally.stretch_count == 0 {
        "None so far"
      } else {
        "in {tally.stretch_count.with_noun("stretch", "stretches")}"
      }
    </dd>
  </div>
}
