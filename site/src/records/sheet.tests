const columns: List<Column> = [
  Column { names: ["pickup", "start"], content: :time },
  Column { names: ["to"], is_required: false },
]

fn cells(text: Str) -> List<Text> {
  Sheet.read(text, columns).rows.map(row => "{row.line}: {row.cells.join("|")}")
}

fn problems(text: Str) -> List<Text> {
  Sheet.read(text, columns).problems.map(it => "{it.line}: {it.message}")
}

test "columns are found by heading, in any order and with any separator" {
  expect cells("To\tFare\tPick-up time\r\n\r\nZoo\t9\t2026-06-01\r\n") == ["3: 2026-06-01|Zoo"]
  expect cells("\u{feff}start_at;fare\n2026-06-01;9") == ["2: 2026-06-01|"]
}

test "text with no headings has the columns in order" {
  expect cells(`2026-06-01, "Pier 4, north"`) == ["1: 2026-06-01|Pier 4, north"]
}

test "a missing column is named" {
  expect problems("when,to\n2026-06-01,Zoo") == ["1: No column is headed “pickup”."]
}

test "a damaged line doesn't harm the next" {
  text = "pickup,to\n2026-06-01,\"Zoo\n2026-06-02,Pier 4,north\n2026-06-03,Zoo,,"
  expect problems(text) == ["2: Its quotes don't pair up.", "3: It has more than 2 cells."]
  expect cells(text) == ["4: 2026-06-03|Zoo"]
}

test "any text gives rows of the right width" (text: Text) {
  expect Sheet.read(text, columns).rows.all(row => row.cells.size == 2)
}
