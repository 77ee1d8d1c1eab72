// A promise's timeline, above a lane for each owner that has the days they held and what they said.
import ../../share/days { Day }
import ../../share/segments { Named }
import ../../src/promise_view { PromiseView, ShownStatement }
import ./drawing { Axis, Legend, Mark, Strip, Track, ZoomPicker }
import ./scale { Scale, Zoom }

// `day` is the one that's being looked up, if any.
pub view PromiseChart(promise: PromiseView, edit zoom: Zoom, day: Day?) {
  live scale = Scale { ..Scale(@zoom, promise.term.first, promise.today), picked: day }
  live owners = Map.of(promise.assignments, shown => (shown.owner.id, shown.owner)).values()

  <div class="card chart one-promise">
    <div class="row">
      <Legend/>
      <div class="end"><ZoomPicker zoom={edit @zoom}/></div>
    </div>
    <div class="lane axis-lane"><Axis scale={@scale}/></div>
    <div class="lane joined">
      <div class="lane-name">
        <strong>"Timeline"</strong><small>"All statements, joined"</small>
      </div>
      <Strip promise_id={promise.id} timeline={promise.segments} scale={@scale}/>
    </div>
    for owner in @owners {
      <OwnerLane promise={promise} owner={owner} scale={@scale}/>
    }
  </div>
}

view OwnerLane(promise: PromiseView, owner: Named, scale: Scale) {
  live held = promise.assignments
    .filter(shown => shown.owner.id == owner.id)
    .filter_map(shown => shown.assignment.span.overlap(promise.term))
  live said = promise.statements.filter(
    it => it.author.id == owner.id
      and it.withdrawal is none
      and it.span.overlap(scale.window) is not none
  )

  <div class="lane owner-lane">
    <div class="lane-name">
      <strong>{owner.text()}</strong>
      <small>"Days held, and what was said"</small>
    </div>
    <div>
      <Track scale={scale}>
        for span in @held key span.first {
          <Mark
            span={span}
            scale={scale}
            class="held"
            label="{span.text()} · Held by {owner.name}"
            href={drawing.day_link(promise.id, span.first)}
          />
        }
      </Track>
      for i, row in in_rows(@said) key i {
        <Track scale={scale}>
          for statement in row {
            <Mark
              span={statement.span}
              scale={scale}
              class="kind-{statement.kind.name}"
              label="{statement.span.text()} · {owner.name} says {statement.kind.name}"
              href={drawing.day_link(promise.id, statement.span.first)}
            />
          }
        </Track>
      }
    </div>
  </div>
}

// Statements that overlap go in different rows, so that neither is drawn over the other.
fn in_rows(statements: [ShownStatement]) -> List<List<ShownStatement>> {
  var rows = List<List<ShownStatement>>()
  for statement in statements.sorted_by(it => it.span.first) {
    free = rows.find_where(row => row[row.size - 1].span.last < statement.span.first)
    if free is some(position) { rows[position].push(statement) } else { rows.push([statement]) }
  }

  rows
}
