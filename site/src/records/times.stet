// Reads times as trackers and spreadsheets write them.
import zone
import ../rules/odometer { Second }

const clock_patterns: List<Text> = ["%H:%M", "%H:%M:%S", "%I:%M %p", "%I:%M:%S %p", ""]

// What has to be decided once for all the records. `offset` is that of the clock on which the page
// shows them, in seconds from UTC. A time that has no offset is taken to be on that clock already.
pub data TimeStyle { is_day_first: Bool = false, offset: Int = 0 }

pub fn TimeStyle.guess(cells: [Text]) -> TimeStyle {
  offset = cells.filter_map(cell => offset_in(cell)).first() else 0
  (day_first, month_first) = (TimeStyle { is_day_first: true, offset }, TimeStyle { offset })
  lead = cells.count(cell => date_part(cell, 0) is some(13..=31))
    - cells.count(cell => date_part(cell, 1) is some(13..=31))
  if lead != 0 {
    return if lead > 0 { day_first } else { month_first }
  }

  // No date settles it. The wrong order would turn days into months, so the closer one is taken.
  is_closer = cells.any(cell => date_part(cell, 0) is some(1..=31))
    and day_first.spread(cells) is some(by_day)
    and month_first.spread(cells) is some(by_month)
    and by_day < by_month
  if is_closer { day_first } else { month_first }
}

// Returns one of the numbers in a date such as 13/6/2026.
fn date_part(cell: Str, part: Int) -> Int? {
  parts = cell.split('/').list()
  if parts.size == 3 { parts[part].to_int() } else { none }
}

// Returns the seconds from the earliest time to the latest.
fn TimeStyle.spread(self, cells: [Text]) -> Int? {
  moments = cells.filter_map(cell => @read(cell))
  (try moments.max()) - (try moments.min())
}

pub fn offset_in(cell: Str) -> Int? { (try zone.parse_iso8601(cell)).offset }

pub fn TimeStyle.read(self, cell: Str) -> Second? {
  parsed = try if cell.has('/') { @parse_slashed(cell) } else { parse_dashed(cell) }
  local = parsed.local_time()
  as_written = local.date.at(local.time).ms() / 1000
  Second.of(as_written - (parsed.offset else @offset) + @offset)
}

fn parse_dashed(cell: Str) -> zone.ParsedTime? {
  // ISO 8601 would take a plain number such as 2026152 for a date.
  if not cell.has('-') { return none }
  if zone.parse_iso8601(cell) is some(parsed) { parsed } else { parse_with(["%Y-%m-%d"], cell) }
}

fn TimeStyle.parse_slashed(self, cell: Str) -> zone.ParsedTime? {
  start = if @is_day_first { "%d/%m" } else { "%m/%d" }
  parse_with(["{start}/%Y", "{start}/%y", "%Y/%m/%d"], cell.replace(",", ""))
}

fn parse_with(date_patterns: [Text], cell: Str) -> zone.ParsedTime? {
  for date in date_patterns {
    for clock in clock_patterns {
      if zone.parse("{date} {clock}", cell) is some(parsed) { return parsed }
    }
  }

  none
}

pub fn is_time(cell: Str) -> Bool { TimeStyle.guess([cell]).read(cell) is not none }
