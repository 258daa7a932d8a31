import ./pasting { described }

const columns: List<Column> = [:pickup, :destination]

fn rows_in(text: Str) -> List<Text> {
  Sheet.read(text, columns).rows
    .map(row => "{row.line}: {row.cell(:pickup)}|{row.cell(:destination)}")
}

test "columns are found by heading, in any order and with any separator" {
  expect rows_in("To\tFare\tPick-up time\r\n\r\nZoo\t9\t2026-06-01\r\n") == ["3: 2026-06-01|Zoo"]
  expect rows_in("\u{feff}start_at;fare\n2026-06-01;9") == ["2: 2026-06-01|"]
}

test "text with no headings has the columns in order" {
  expect rows_in(`2026-06-01, "Pier 4, north"`) == ["1: 2026-06-01|Pier 4, north"]
}

test "a missing column is named" {
  expect described(Sheet.read("when,to\n2026-06-01,Zoo", columns).problems)
    == ["1: No column is headed “pickup”."]
}

test "a damaged line doesn't harm the next" {
  text = "pickup,to\n2026-06-01,\"Zoo\n2026-06-02,Pier 4,north\n2026-06-03,Zoo,,"
  expect described(Sheet.read(text, columns).problems)
    == ["2: Its quotes don't pair up.", "3: It has more than 2 cells."]
  expect rows_in(text) == ["4: 2026-06-03|Zoo"]
}

test "any text gives rows of the right width" (text: Text) {
  expect Sheet.read(text, columns).rows.all(row => row.cells.size == Column.all.size)
}
