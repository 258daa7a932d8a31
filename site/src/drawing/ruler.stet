// Chooses the labels that go above and below a strip.
import ../format
import ../rules/axis { Axis }
import ../rules/odometer { Odometer }
import ../rules/span { Span, day, hour, minute }

const most_ticks = 10
const most_day_labels = 62
const clock_steps: List<Int> = [1, 2, 5, 10, 15, 30, 60, 120, 180, 360, 720]

pub data Tick { position: F64, label: Text }

pub fn ticks(axis: Axis, odometer: Odometer, window: Span) -> List<Tick> {
  match axis {
    :hours => hour_ticks(window)
    :miles => mile_ticks(odometer.at(window.from), odometer.at(window.to))
  }
}

// A short window is labeled by the clock, and a long one by the hours since it began.
fn hour_ticks(window: Span) -> List<Tick> {
  least_step = window.seconds().ceil_div(most_ticks)
  if clock_steps.first_where(minutes => minutes * minute >= least_step) is some(minutes) {
    return ticks_between(window.from, window.to, minutes * minute, format.clock)
  }

  step = round_step(least_step.ceil_div(day)) * day
  ticks_between(0, window.seconds(), step, seconds => "{(seconds / hour).with_commas()} h")
}

fn mile_ticks(start: Int, end: Int) -> List<Tick> {
  if start == end { return [Tick { position: 0.5, label: format.miles(start) }] }
  step = round_step((end - start).ceil_div(most_ticks))
  ticks_between(start, end, step, tenths => format.miles(tenths).replace(".0", ""))
}

fn ticks_between(start: Int, end: Int, step: Int, label: fn(Int) -> Text) -> List<Tick> {
  var found = List<Tick>()
  for count in start.ceil_div(step)..=end / step {
    found.push(Tick {
      position: F64(count * step - start) / F64(end - start),
      label: label(count * step),
    })
  }

  found
}

// Returns the first of 1, 2, 5, 10, 20 and so on that's at least `least`.
fn round_step(least: Int) -> Int {
  var power = 1
  while 5 * power < least { power *= 10 }
  if power >= least { power } else if 2 * power >= least { 2 * power } else { 5 * power }
}

// Returns the days in the window, or runs of several days if there are too many to label.
pub fn days(window: Span) -> List<Span> {
  step = window.seconds().ceil_div(most_day_labels * day) * day
  first = Span.day_of(window.from).from
  List.filled_by((window.to - first).ceil_div(step), n => Span {
    from: first + n * step,
    to: first + (n + 1) * step,
  })
}

expect mile_ticks(1003, 1253).map(tick => tick.label)
  == ["105 mi", "110 mi", "115 mi", "120 mi", "125 mi"]

expect mile_ticks(1000, 1400)[1].position == 0.125
expect hour_ticks(Span { from: 600, to: 4 * hour })[0].label == "00:30"
expect hour_ticks(Span { from: 5, to: 30 * day })[1].label == "120 h"
expect days(Span { from: hour, to: 2 * day }) == [Span.day_of(0), Span.day_of(day)]
expect days(Span { from: 0, to: 90_000 * day }).size <= most_day_labels
