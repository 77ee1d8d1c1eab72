// The totals above the board and above each promise. They count every past day, drawn or not.
import ../../share/days
import ../../share/segments { Kind, Segment, days_of }

pub view Figures(timeline: [Segment]) {
  live kept_days = days_of(timeline, kind => kind is :kept)
  live past_days = days_of(timeline, kind => kind.is_past())
  live overdue_days = segments.overdue_days(timeline)

  <dl class="stats">
    <div>
      <dt><span class="swatch kind-kept"></span>"Vouched for"</dt>
      <dd>{segments.percent_kept(timeline).map(percent => "{percent}%") else "–"}</dd>
      <dd>"{@kept_days.with_commas()} of {days.count_text(@past_days)} so far"</dd>
      if segments.rewording_text(timeline) is some(warning) { <dd class="warning">{warning}</dd> }
    </div>
    for kind in [Kind.unanswered, Kind.unowned, Kind.broken, Kind.unknown] {
      stretch_count = timeline.count(segment => segment.kind == kind)
      <div>
        <dt><span class="swatch kind-{kind.name}"></span>{kind.label}</dt>
        <dd>{days.count_text(days_of(timeline, it => it == kind))}</dd>
        <dd>
          if stretch_count == 0 {
            "None so far"
          } else {
            "in {stretch_count.with_noun("stretch", "stretches")}"
          }
        </dd>
      </div>
    }
    <div class="overdue">
      <dt>"Overdue"</dt>
      <dd class.danger={@overdue_days > 0}>{days.count_text(@overdue_days)}</dd>
      <dd>"of {days_of(timeline, kind => kind.is_gap()).with_commas()} in gaps"</dd>
    </div>
  </dl>
}
