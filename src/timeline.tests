import ./records { Assignment, Description }

fn span(first: Int, last: Int) -> Span { days.span_of(first, last) else panic("that's backward") }

fn promise_of(term: Span, owners: [(Str, Span)]) -> Promise {
  description = Description { title: "Insure it", contract: "Lease", clause: "", wording: "" }
  assignments = owners.map(((owner_id, held)) => Assignment { id: "", owner_id, span: held })
  Promise { description, term, assignments }
}

fn said(verdict: Verdict, period: Span, is_withdrawn: Bool = false) -> Gist {
  Gist {
    id: "",
    author_id: "ann",
    span: period,
    verdict,
    made_at: Moment.epoch(),
    withdrawn_by_id: if is_withdrawn { "admin" } else { none },
  }
}

fn summary(stretches: [Stretch]) -> List<Text> {
  stretches.map(it => "{it.span.first}-{it.span.last} {it.status.name} [{it.owner_ids.join(" ")}]")
}

test "a single day between two owners is a gap that nobody owned" {
  promise = promise_of(span(1, 99), [("ann", span(1, 10)), ("bo", span(12, 99))])
  statements = [said(:kept, span(1, 9)), said(:kept, span(14, 19))]
  expect summary(past(promise, statements, 20))
    == ["1-9 kept [ann]", "10-10 gap [ann]", "11-11 gap []", "12-13 gap [bo]", "14-19 kept [bo]"]
}

test "broken outranks kept, and kept outranks unknown, whichever was said first" {
  promise = promise_of(span(1, 9), [("ann", span(1, 9))])
  statements: List<Gist> = [
    said(:broken, span(4, 5)), said(:kept, span(3, 7)), said(:unknown, span(1, 9)),
  ]
  expect summary(past(promise, each(statements, statements.reversed()), 20)) == [
    "1-2 unknown [ann]", "3-3 kept [ann]", "4-5 broken [ann]", "6-7 kept [ann]",
    "8-9 unknown [ann]",
  ]
}

test "a promise has no past until the day after it begins" {
  promise = promise_of(span(5, days.forever), [("ann", span(7, 8))])
  expect past(promise, [], each(4, 5)).is_empty()
  expect summary(past(promise, [], 6)) == ["5-5 gap []"]
  expect summary(ahead(promise, 6)) == ["6-6 gap []", "7-8 gap [ann]", "9-{days.forever} gap []"]
}

// ## Against a model that goes a day at a time

type NearDay = Int where 0 <= it <= 24
type Owner = ann | bo | cy

fn between(ends: (NearDay, NearDay)) -> Span { span(min(ends.0, ends.1), max(ends.0, ends.1)) }

fn model_day(promise: Promise, statements: [Gist], day: Int) -> Stretch {
  verdicts = statements.filter(it => it.stands() and it.span.has(day)).map(it => it.verdict.name)
  ranking: [Status] = [:broken, :kept, :unknown]
  Stretch {
    span: span(day, day),
    status: ranking.first_where(status => verdicts.has(status.name)) else :gap,
    owner_ids: promise.assignments.filter(it => it.span.has(day)).map(it => it.owner_id).sorted(),
  }
}

test "the timeline has the model's days, in as few stretches as it can" (
  term: (NearDay, NearDay),
  owners: List<(Owner, (NearDay, NearDay))>,
  sayings: List<(Verdict, (NearDay, NearDay), Bool)>,
  today: NearDay,
) {
  promise = promise_of(between(term), owners.map(it => (it.0.name, between(it.1))))
  statements = sayings.map(it => said(it.0, between(it.1), is_withdrawn: it.2))
  var expected = List<Stretch>()
  for day in 0..today {
    if not promise.term.has(day) { continue }
    one_day = model_day(promise, statements, day)
    if expected.last() is some(run) and one_day == (Stretch { ..run, span: one_day.span }) {
      expected[expected.size - 1].span = span(run.span.first, day)
    } else {
      expected.push(one_day)
    }
  }

  expect past(promise, statements, today) == expected
}
