// Splits pasted text into rows, and finds its columns by their headings.
import csv
import ./times { is_time }

const digits = ascii_set("0123456789")

// A reading is kept, but doubted, if it makes an impossible jump or is an end that's far from the
// rest. A trip is kept without its miles if they can't be used.
pub type Verdict = left_out | jump | far_end | unusable_miles

// Something that's wrong with a line. A missing heading is a problem of the first line, but it
// costs them all.
pub data Problem {
  line: Size,
  message: Text,
  verdict: Verdict = :left_out,
  lines_affected: Size = 1,
}

pub fn Problem.is_left_out(self) -> Bool { @verdict == :left_out }

pub type Content = words | time | mileage

// A heading matches one of `names` whatever its case, spaces and punctuation. `vague_names` could
// mean something else, so they count only if no heading has the first of `names` in it.
pub data Column {
  names: List<Text>,
  vague_names: List<Text> = [],
  content: Content = :words,
  is_required: Bool = true,
  needs_heading: Bool = false,
}

// A row has a cell for each column that was asked for, in that order.
pub data Row { line: Size, cells: List<Text> }

pub fn Row.problem(self, message: Str) -> Problem { Problem { line: @line, message } }

// `headings` are as they were written, and in the order of a row's cells.
pub data Sheet { headings: List<Text> = [], rows: List<Row> = [], problems: List<Problem> = [] }

// Text that has no headings is taken to have `columns` in order, but for those that need one.
pub fn Sheet.read(text: Str, columns: [Column]) -> Sheet {
  separator = csv.guess_separator(text)
  Sheet { rows, problems, .. } = split(text, separator)
  var sheet = Sheet { problems }
  first = rows.first() else return sheet
  has_headings = not first.cells.any(cell => is_time(cell))
  assumed = columns.filter(column => not column.needs_heading).map(column => column.names[0])
  headings = if has_headings { first.cells } else { assumed }
  places = columns.map(column => find_column(headings, column))
  for index, column in columns {
    if column.is_required and places[index] is none {
      message = "No column is headed “{column.names[0]}”."
      sheet.problems.push(Problem { line: first.line, message, lines_affected: rows.size })
      return sheet
    }
  }

  sheet.headings = places.map(place => cell_at(headings, place) else "")
  for row in rows[if has_headings { 1 } else { 0 }..] {
    if (row.cells.find_last_where(cell => not cell.is_empty()) else 0) >= headings.size {
      sheet.problems.push(row.problem("It has more than {headings.size} cells."))

      continue
    }

    if separator == ',' and cut_mileage(row, columns, places) is some(number) {
      sheet.problems.push(row.problem("“{number}” could be one number or two."))
      continue
    }

    cells = places.map(place => cell_at(row.cells, place) else "")
    sheet.rows.push(Row { line: row.line, cells })
  }

  sheet
}

// An unquoted 48,213.4 is two cells, and mustn't be read as 48.
fn cut_mileage(row: Row, columns: [Column], places: [Int?]) -> Text? {
  place = try places[try columns.find_where(column => column.content == :mileage)]
  (thousands, rest) = (try row.cells.get(place), try row.cells.get(place + 1))
  is_cut = 1 <= thousands.size <= 3
    and thousands.bytes.all(byte => digits.has(byte))
    and rest.bytes.skip(0, digits) == 3
  if is_cut { "{thousands},{rest}" } else { none }
}

fn cell_at(cells: [Text], place: Int?) -> Text? { try cells.get(try place) }

// Each line is read by itself, so that a stray quote can't swallow the lines after it.
fn split(text: Str, separator: csv.Separator) -> Sheet {
  leniency = csv.Leniency { quotes: :allow_stray, trim_around_quotes: true }
  var sheet = Sheet {}
  for index, line in text.lines() {
    found = csv.rows(csv.repair(line, separator, leniency), separator) catch _ {
      sheet.problems.push(Problem { line: index + 1, message: "Its quotes don't pair up." })
      continue
    }

    cells: List<Text> = found.flat_map(row => row.map(cell => Text(cell.trim())))
    if cells.any(cell => not cell.is_empty()) { sheet.rows.push(Row { line: index + 1, cells }) }
  }

  sheet
}

fn find_column(headings: [Text], column: Column) -> Int? {
  plain = headings.map(heading => simplified(heading, column.content))
  is_mentioned = plain.any(heading => heading.contains(column.names[0]))
  names = if is_mentioned { column.names } else { column.names + column.vague_names }
  names.filter_map(name => plain.find(name)).first()
}

// Makes "Drop-off time", "dropoff_at" and "DROPOFF" the same, but "Trip time" isn't "Trip".
fn simplified(heading: Str, content: Content) -> Text {
  letters = heading.lower_ascii().bytes.filter(byte => byte is 'a'..='z').utf8_lossy()
  if content != :time { return letters }
  for ending in ["datetime", "timestamp", "time", "at"] {
    if letters.strip_suffix(ending) is some(stem) {
      return if stem.is_empty() { "time" } else { stem }
    }
  }

  letters
}
