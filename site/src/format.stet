// Writes figures and times for people to read.
import zone
import ./rules/span { Span, hour, minute }
import ./rules/trip { Trip }

pub fn decimal(tenths: Int) -> Text { "{(tenths / 10).with_commas()}.{tenths % 10}" }

pub fn miles(tenths: Int) -> Text { "{decimal(tenths)} mi" }

pub fn percent(share: Int?) -> Text { share.map(tenths => "{decimal(tenths)}%") else "–" }

pub fn duration(seconds: Int) -> Text {
  if 0 < seconds < minute { return "{seconds} s" }
  rounded = seconds + minute / 2
  (hours, minutes) = (rounded / hour, rounded % hour / minute)
  if hours == 0 { return "{minutes} min" }
  if minutes == 0 { "{hours.with_commas()} h" } else { "{hours.with_commas()} h {minutes} min" }
}

// `pattern` is as for strftime.
pub fn stamp(pattern: Str, moment: Int) -> Text {
  zone.format(pattern, Moment.from_ms(moment * 1000))
}

pub fn clock(moment: Int) -> Text { stamp("%H:%M", moment) }

pub fn when(moment: Int) -> Text { stamp("%a %b %-d, %H:%M", moment) }

pub fn period(span: Span) -> Text {
  is_one_day = Span.day_of(span.from).has(span.to)
  "{when(span.from)} to {if is_one_day { clock(span.to) } else { when(span.to) }}"
}

pub fn dates(span: Span) -> Text {
  (first, last) = (stamp("%b %-d, %Y", span.from), stamp("%b %-d, %Y", span.to - 1))
  if first == last { return last }
  "{first.strip_suffix(stamp(", %Y", span.to - 1)) else first} to {last}"
}

pub fn route(trip: Trip) -> Text {
  if trip.pickup is none { return "canceled" }
  match (trip.origin.is_empty(), trip.destination.is_empty()) {
    (false, false) => "{trip.origin} → {trip.destination}"
    (false, true) => "from {trip.origin}"
    (true, false) => "to {trip.destination}"
    (true, true) => ""
  }
}

expect miles(12_305) == "1,230.5 mi"
expect [0, 40, 3_590, 5_400].map(duration) == ["0 min", "40 s", "1 h", "1 h 30 min"]
expect period(Span { from: hour, to: 2 * hour }) == "Thu Jan 1, 01:00 to 02:00"
expect period(Span.day_of(0)) == "Thu Jan 1, 00:00 to Fri Jan 2, 00:00"
