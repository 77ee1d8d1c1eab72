// One promise's gaps, each with who owned it then.
import ../../share/days { Span }
import ../../share/segments { Segment }
import ../../src/promise_view { PromiseView }
import ./owner_forms { AssignDialog }

pub view GapList(promise: PromiseView) {
  live gaps = promise.segments.filter(segment => segment.kind.is_gap())
  var assigning: Span? = none

  <section class="gaps">
    <header><h2>"Gaps"</h2></header>
    if @gaps.is_empty() { <p class="muted">"There are none so far."</p> }
    <ul class="list">
      for gap in @gaps key gap.span.first {
        <li>
          <div>
            <strong><span class="swatch kind-{gap.kind.name}"></span>{gap.span.text()}</strong>
            <small>
              "{days.count_text(gap.span.day_count())} · {explanation(promise.segments, gap)}"
            </small>
          </div>
          if gap.owners.is_empty() and promise.may_change {
            <button
              class="small"
              aria-label="Assign {gap.span.text()}"
              on.click={@assigning = segments.vacancy_around(promise.segments, gap.span)}
            >
              "Assign"
            </button>
          }
        </li>
      }
    </ul>
    if @assigning is some(suggested) {
      <AssignDialog
        promise_id={promise.id}
        title={promise.description.title}
        suggested={suggested}
        on.close={@assigning = none}
      />
    }
  </section>
}

fn explanation(timeline: [Segment], gap: Segment) -> Text {
  if gap.owners.is_empty() {
    return "No owner · {segments.neighbors_text(timeline, gap.span)}"
  }

  "No statement from {segments.names_text(gap.owners)}"
}
