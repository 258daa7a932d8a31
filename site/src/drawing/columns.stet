// Cuts a strip into columns. A month has more segments than a screen has pixels, so thin ones
// share a column, in which their colors are stacked. Each color's area stays true to its miles or
// hours.
import ../rules/category { Category }
import ../rules/ledger { Ledger }
import ../rules/span { Span }
import ./scale { Extent, Measure, extent_of }

// The size of the drawing, in its own units.
pub const width = 1000.0
pub const height = 100.0

// `widths` has the room that each category would take up if they were side by side. `only_segment`
// is none if several share the column.
pub data Column { extent: Extent, widths: [Measure; 4], only_segment: Span? = none }

// A column is closed once it's `narrowest` wide on either axis, so a flip keeps the same columns.
pub fn columns_in(ledger: Ledger, window: Span, narrowest: F64) -> List<Column> {
  var columns = List<Column>()
  for segment in ledger.segments_in(window) {
    extent = extent_of(segment.span, ledger.odometer, window)
    can_share = columns.last() is some(last)
      and is_thin(last.extent, narrowest)
      and is_thin(extent, narrowest)
    if not can_share { columns.push(Column { extent, widths: [Measure {}; 4] }) }

    edit column = columns[columns.size - 1]
    column.extent.right = extent.right
    column.only_segment = if can_share { none } else { segment.span }
    if segment.is_parked { continue }
    edit room = column.widths[Int(segment.category)]
    room.by_hours += extent.width().by_hours
    room.by_miles += extent.width().by_miles
  }

  columns
}

fn is_thin(extent: Extent, narrowest: F64) -> Bool {
  max(extent.width().by_hours, extent.width().by_miles) < narrowest
}

// Returns the segment that's drawn at a position, if it has its column to itself.
pub fn segment_under(position: F64, columns: [Column], blend: F64) -> Span? {
  column =
    try columns.first_where(it => it.extent.left.at(blend) <= position < it.extent.right.at(blend))
  column.only_segment
}

// Returns an SVG path that has a rectangle for the category's part of each column.
pub fn outline(columns: [Column], category: Category, blend: F64) -> Text {
  var path = ""
  for column in columns {
    own = column.widths[Int(category)].at(blend)
    if own <= 0.0 { continue }
    whole = column.extent.width().at(blend)
    below = column.widths[..Int(category)].sum(it => it.at(blend))
    left = (column.extent.left.at(blend) * width).to_fixed(2)
    right = (column.extent.right.at(blend) * width).to_fixed(2)
    bottom = ((1.0 - below / whole) * height).to_fixed(1)
    top = ((1.0 - (below + own) / whole) * height).to_fixed(1)
    path.add("M{left} {top}H{right}V{bottom}H{left}Z")
  }

  path
}
