// Splits pasted text into rows, and finds its columns by their headings.
import csv
import ./column { Column }
import ./times { is_time }

const digits = ascii_set("0123456789")

// A reading is kept, but doubted, if it makes an impossible jump or is an end that's far from the
// rest. A trip is kept without its miles if they can't be used.
pub type Verdict = left_out | jump | far_end | unusable_miles

// Something that's wrong with a line. A missing heading is a problem of the first line, but it
// costs them all.
pub data Problem {
  line: Size,
  message: Text,
  verdict: Verdict = :left_out,
  lines_affected: Size = 1,
}

pub fn Problem.is_left_out(self) -> Bool { @verdict == :left_out }

// It has a cell for each of `Column.all`. A Map in every row would be slower.
pub type Row { pub readonly line: Size, cells: List<Text> }

// `positions` says where each column is among the cells as they were written.
pub fn Row.new(line: Size, written: [Text], positions: [(Column, Int)]) -> Row {
  var cells = List<Text>.filled(Column.all.size, "")
  for (column, position) in positions { cells[Int(column)] = written.get(position) else "" }

  Row { line, cells }
}

// It's blank if the line has no such column.
pub fn Row.cell(self, column: Column) -> Str { @cells[Int(column)] }

pub fn Row.problem(self, message: Str) -> Problem { Problem { line: @line, message } }

// `headings` has the columns that were found, and what each was headed.
pub data Sheet {
  headings: Map<Column, Text> = Map(),
  rows: List<Row> = [],
  problems: List<Problem> = [],
}

// A line that isn't blank, with its cells in the order that they were written.
data Line { number: Size, cells: List<Text> }

// Text that has no headings is taken to have `columns` in order, but for those that need one.
pub fn Sheet.read(text: Str, columns: [Column]) -> Sheet {
  separator = csv.guess_separator(text)
  var sheet = Sheet {}
  lines = split(text, separator, edit sheet.problems)
  first = lines.first() else return sheet
  has_headings = not first.cells.any(cell => is_time(cell))
  assumed = columns.filter(column => not column.needs_heading).map(column => column.usual_heading())
  headings = if has_headings { first.cells } else { assumed }
  var positions = List<(Column, Int)>()
  for column in columns {
    if column.position_in(headings) is some(position) {
      positions.push((column, position))
      sheet.headings[column] = headings[position]
    } else if column.is_required {
      message = "No column is headed “{column.usual_heading()}”."
      sheet.problems.push(Problem { line: first.number, message, lines_affected: lines.size })
      return sheet
    }
  }

  for line in lines[if has_headings { 1 } else { 0 }..] {
    if (line.cells.find_last_where(cell => not cell.is_empty()) else 0) >= headings.size {
      message = "It has more than {headings.size} cells."
      sheet.problems.push(Problem { line: line.number, message })
    } else if separator == ',' and cut_mileage(line, positions) is some(number) {
      message = "“{number}” could be one number or two."
      sheet.problems.push(Problem { line: line.number, message })
    } else {
      sheet.rows.push(Row(line.number, line.cells, positions))
    }
  }

  sheet
}

// Returns the cells of every column of times, a row at a time.
pub fn Sheet.time_cells(self) -> List<Text> {
  time_columns = @headings.keys().filter(column => column.is_time)
  var cells = List<Text>()
  for row in @rows {
    for column in time_columns { cells.push(row.cell(column)) }
  }

  cells
}

// An unquoted 48,213.4 is two cells, and mustn't be read as 48. A trip's miles aren't tried, or 15
// miles before a cell of 900 would be taken for 15,900.
fn cut_mileage(line: Line, positions: [(Column, Int)]) -> Text? {
  (_, position) = try positions.first_where(((column, _)) => column == :odometer)
  (thousands, rest) = (try line.cells.get(position), try line.cells.get(position + 1))
  is_cut = 1 <= thousands.size <= 3
    and thousands.bytes.all(byte => digits.has(byte))
    and rest.bytes.skip(0, digits) == 3
  if is_cut { "{thousands},{rest}" } else { none }
}

// Each line is read by itself, so that a stray quote can't swallow the lines after it.
fn split(text: Str, separator: csv.Separator, edit problems: List<Problem>) -> List<Line> {
  leniency = csv.Leniency { quotes: :allow_stray, trim_around_quotes: true }
  var lines = List<Line>()
  for index, line in text.lines() {
    found = csv.rows(csv.repair(line, separator, leniency), separator) catch _ {
      problems.push(Problem { line: index + 1, message: "Its quotes don't pair up." })
      continue
    }

    cells: List<Text> = found.flat_map(row => row.map(cell => Text(cell.trim())))
    if cells.any(cell => not cell.is_empty()) { lines.push(Line { number: index + 1, cells }) }
  }

  lines
}
