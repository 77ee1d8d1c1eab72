// The parts that a timeline is drawn from.
import time { Date }
import ../../share/days { Day, Span }
import ../../share/segments { Kind, Segment }
import ./scale { Scale, Zoom }

// A promise's timeline. Each part leads to what was said about its first day.
pub view Strip(promise_id: Str, timeline: [Segment], scale: Scale) {
  <Track scale={scale}>
    for segment in timeline key segment.span.first {
      <Mark
        span={segment.span}
        scale={scale}
        label={segment.text()}
        class="kind-{segment.kind.name}"
        href={day_link(promise_id, segment.span.first)}
      />
    }
  </Track>
}

pub fn day_link(promise_id: Str, day: Day) -> Href {
  "/promises/{promise_id}?day={Date.from_day_number(day)}"
}

pub view Track(scale: Scale, children: view()) {
  <div class="track">
    children()
    <span class="today-line" style.left="{scale.start(scale.today)}%"></span>
    if scale.picked is some(day) and scale.window.has(day) {
      <span class="picked-line" style.left="{scale.start(day)}%"></span>
    }
  </div>
}

// Below this percentage of the width, a mark is drawn as a pin, so that it can't be overlooked.
const pin_width = 0.6

// The keyboard skips these, since the lists beside a timeline say the same.
pub view Mark(span: Span, scale: Scale, label: Str, ...a) {
  if span.overlap(scale.window) is some(shown) {
    <a
      class="mark"
      class.pin={scale.width(shown) < pin_width}
      style.left="{scale.start(shown.first)}%"
      style.width="{scale.width(shown)}%"
      aria-label={label}
      data-tip={label}
      tabindex="-1"
      ...
    ></a>
  }
}

pub view Axis(scale: Scale) {
  <div class="axis" aria-hidden="true">
    for tick in scale.ticks() {
      <span class="tick" style.left="{scale.start(tick.day)}%">{tick.label}</span>
    }
    <span class="today-label" style.left="{scale.start(scale.today)}%">"Today"</span>
  </div>
}

pub view Legend() {
  <ul class="legend" aria-label="Key">
    for kind in Kind.all { <li><KindLabel kind={kind}/></li> }
  </ul>
}

pub view KindLabel(kind: Kind) {
  <span class="kind-label"><span class="swatch kind-{kind.name}"></span>{kind.label}</span>
}

pub view ZoomPicker(edit zoom: Zoom) {
  <div class="segmented" role="group" aria-label="Days to draw">
    for choice in Zoom.all {
      <button aria-pressed={@zoom == choice} on.click={@zoom = choice}>{choice.label}</button>
    }
  </div>
}
