// A moment is a whole second on the records' own clock, counted from the start of 1970.

pub const minute = 60
pub const hour = 60 * minute
pub const day = 24 * hour

// The seconds that begin at `from` and stop short of `to`.
pub data Span { from: Int, to: Int } where from <= to

pub fn Span.at(moment: Int) -> Span { Span { from: moment, to: moment } }

pub fn Span.day_of(moment: Int) -> Span {
  midnight = moment.floor_div(day) * day
  Span { from: midnight, to: midnight + day }
}

pub fn Span.seconds(self) -> Int { @to - @from }

pub fn Span.has(self, moment: Int) -> Bool { @from <= moment < @to }

pub fn Span.covers(self, other: Span) -> Bool { @from <= other.from and other.to <= @to }

pub fn Span.overlaps(self, other: Span) -> Bool {
  claim result == any moment in @from..@to { other.from <= moment < other.to }

  max(@from, other.from) < min(@to, other.to)
}

// Returns the shortest span that covers both.
pub fn Span.joined(self, other: Span) -> Span {
  Span { from: min(@from, other.from), to: max(@to, other.to) }
}

// Returns the part that's inside `bounds`, which is empty if the two don't overlap.
pub fn Span.within(self, bounds: Span) -> Span {
  claim bounds.covers(result)
  claim every moment: Int { result.has(moment) == (@has(moment) and bounds.has(moment)) }

  Span { from: @from.clamp(bounds.from, bounds.to), to: @to.clamp(bounds.from, bounds.to) }
}

pub spec fn has_moment(spans: [Span], moment: Int) -> Bool {
  any span in spans { span.from <= moment < span.to }
}

// None is empty, and each ends by the time that the next begins.
pub spec fn are_in_order(spans: [Span]) -> Bool {
  every later in 0..spans.size {
    spans[later].from < spans[later].to
      and every earlier in 0..later { spans[earlier].to <= spans[later].from }
  }
}

// They're in order, and no two of them touch.
pub spec fn are_apart(spans: [Span]) -> Bool {
  every later in 0..spans.size {
    spans[later].from < spans[later].to
      and every earlier in 0..later { spans[earlier].to < spans[later].from }
  }
}

pub proof fn edges_are_clear(spans: [Span]) {
  require are_apart(spans)
  claim every span in spans {
    not has_moment(spans, span.from - 1) and not has_moment(spans, span.to)
  }
}

pub proof fn unbroken_time_is_in_one(spans: [Span], time: Span) {
  require are_apart(spans) and time.from < time.to
  require every moment in time.from..time.to { has_moment(spans, moment) }
  claim any span in spans { span.covers(time) }

  // The span that has its first second can't end early, since no other begins right there.
  edges_are_clear(spans)
}

// Makes one span of each run in which a span begins just where the one before it ends.
pub fn joined_up(spans: [Span]) -> List<Span> {
  proved require are_in_order(spans)
  claim are_apart(result)
  claim every moment: Int { has_moment(result, moment) == has_moment(spans, moment) }

  var runs = List<Span>()
  for span in spans {
    if runs.last()?.to == span.from { runs[runs.size - 1].to = span.to } else { runs.push(span) }
  }

  runs
}

// Makes one span of each run of spans that overlap or touch, in whatever order they come.
pub fn merged(spans: [Span]) -> List<Span> {
  claim are_apart(result)
  claim every moment: Int { has_moment(result, moment) == has_moment(spans, moment) }

  sorted = spans.sorted_by(it => it.from)
  var runs = List<Span>()
  for index, span in sorted {
    // The runs have just the time of the spans so far, and begin no later than those to come.
    invariant are_apart(runs)
    invariant runs.all(run => sorted[index..].all(it => run.from <= it.from))
    invariant every moment: Int {
      has_moment(runs, moment) == has_moment(sorted[..index], moment)
    }

    if runs.last() is some(last) and span.from <= last.to {
      runs[runs.size - 1] = last.joined(span)
    } else if span.from < span.to {
      runs.push(span)
    }
  }

  runs
}

// Returns the parts of `spans` that are in none of the holes.
pub fn without(spans: [Span], holes: [Span]) -> List<Span> {
  proved require are_apart(spans) and are_apart(holes)
  claim are_apart(result)
  claim every moment: Int {
    has_moment(result, moment) == (has_moment(spans, moment) and not has_moment(holes, moment))
  }

  var parts = List<Span>()
  for span in spans { parts.append(parts_outside(span, holes)) }

  parts
}

fn parts_outside(span: Span, holes: [Span]) -> List<Span> {
  proved require are_apart(holes)
  claim are_apart(result) and result.all(part => span.covers(part))
  claim every moment: Int {
    has_moment(result, moment) == (span.has(moment) and not has_moment(holes, moment))
  }

  var parts = List<Span>(), from = span.from
  for index, hole in holes {
    // `from` is past the holes so far, and `parts` has all that's wanted before it.
    invariant from == span.from or holes[..index].any(it => it.to == from)
    invariant holes[..index].all(it => it.to <= from or it.from >= span.to)
    invariant parts.all(part => span.covers(part) and part.to < from)
    invariant every moment: Int {
      has_moment(parts, moment)
        == (span.has(moment) and moment < from and not has_moment(holes, moment))
    }

    if hole.to <= from or hole.from >= span.to { continue }
    if from < hole.from { parts.push(Span { from, to: hole.from }) }
    from = hole.to
  }

  if from < span.to { parts.push(Span { from, to: span.to }) }
  parts
}

expect Span.day_of(day + 5) == Span { from: day, to: 2 * day }
expect not Span { from: 0, to: 5 }.overlaps(Span { from: 5, to: 9 })
