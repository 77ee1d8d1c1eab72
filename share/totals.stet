// What a timeline's past days add up to, or those of many timelines.
import ./days
import ./segments { Kind, Segment }

pub data Tally { day_count: Size = 0, stretch_count: Size = 0 }

pub spec fn days_of(timeline: [Segment], kind: Kind) -> Int {
  timeline.filter(it => it.kind == kind).sum(it => it.span.last - it.span.first + 1)
}

fn Tally.new(timeline: [Segment], kind: Kind) -> Tally {
  claim result.day_count == days_of(timeline, kind)
  claim (result.day_count == 0) == every segment in timeline { segment.kind != kind }

  Tally {
    day_count: timeline.filter(it => it.kind == kind).sum(it => it.span.day_count()),
    stretch_count: timeline.count(it => it.kind == kind),
  }
}

fn Tally.plus(self, other: Tally) -> Tally {
  Tally {
    day_count: @day_count + other.day_count,
    stretch_count: @stretch_count + other.stretch_count,
  }
}

// `reworded_days` is how many are kept under earlier words.
pub data Totals {
  kept: Tally = Tally {},
  broken: Tally = Tally {},
  unknown: Tally = Tally {},
  unanswered: Tally = Tally {},
  unowned: Tally = Tally {},
  overdue_days: Int = 0,
  reworded_days: Int = 0,
}

pub spec fn Totals.days(self, kind: Kind) -> Int {
  match kind {
    :kept => @kept.day_count
    :broken => @broken.day_count
    :unknown => @unknown.day_count
    :unanswered => @unanswered.day_count
    :unowned => @unowned.day_count
    :upcoming | :vacant => 0
  }
}

pub fn Totals.new(timeline: [Segment]) -> Totals {
  claim every kind: Kind {
    not kind.is_past() or result.days(kind) == days_of(timeline, kind)
  }

  claim (result.past_days() == 0) == every segment in timeline { not segment.kind.is_past() }
  claim (result.kept.day_count == result.past_days())
    == every segment in timeline { segment.kind is :kept | :upcoming | :vacant }

  Totals {
    kept: Tally(timeline, :kept),
    broken: Tally(timeline, :broken),
    unknown: Tally(timeline, :unknown),
    unanswered: Tally(timeline, :unanswered),
    unowned: Tally(timeline, :unowned),
    overdue_days: timeline.sum(it => Int(it.timing.overdue_days)),
    reworded_days: timeline.sum(it => it.reworded_days),
  }
}

pub fn Totals.plus(self, other: Totals) -> Totals {
  claim every kind: Kind { result.days(kind) == @days(kind) + other.days(kind) }

  Totals {
    kept: @kept.plus(other.kept),
    broken: @broken.plus(other.broken),
    unknown: @unknown.plus(other.unknown),
    unanswered: @unanswered.plus(other.unanswered),
    unowned: @unowned.plus(other.unowned),
    overdue_days: @overdue_days + other.overdue_days,
    reworded_days: @reworded_days + other.reworded_days,
  }
}

pub fn Totals.gap_days(self) -> Int { @unanswered.day_count + @unowned.day_count }

pub fn Totals.past_days(self) -> Int {
  @kept.day_count + @broken.day_count + @unknown.day_count + @gap_days()
}

// This rounds down, so that 100% means every single day. It's none if no day has passed.
pub fn Totals.percent_kept(self) -> Int? {
  claim (result is none) == (@past_days() == 0)
  claim if result is some(percent) { (percent == 100) == (@kept.day_count == @past_days()) }

  if @past_days() == 0 { none } else { @kept.day_count * 100 / @past_days() }
}

// Says how many days are kept under earlier words, if there are any.
pub fn Totals.rewording_text(self) -> Text? {
  if @reworded_days == 0 { return none }
  "{days.count_text(@reworded_days)} kept under earlier words"
}
