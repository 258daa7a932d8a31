// Finds out whether a box has the records of more than one car.
import unicode
import ./sheet { Row, Sheet }

// The heading and the cars are as they were first written.
pub data TwoCars { heading: Text, first: Text, second: Text }

// A line whose times can't be read, such as a repeated heading, names no car.
pub fn first_two(sheet: Sheet, has_times: fn(Row) -> Bool) -> TwoCars? {
  spec naming = sheet.rows.filter(row => not car_of(row).is_empty() and has_times(row))
  claim (result is none) == every row in naming {
    every other in naming {
      unicode.fold_simple(car_of(row)) == unicode.fold_simple(car_of(other))
    }
  }

  // Times are slow to read, so they're tried last.
  first = car_of(try sheet.rows.first_where(row => not car_of(row).is_empty() and has_times(row)))
  first_key = unicode.fold_simple(first)
  other = try sheet.rows.first_where(row => {
    car = car_of(row)
    not car.is_empty() and car != first and unicode.fold_simple(car) != first_key and has_times(row)
  })

  TwoCars { heading: sheet.headings[:car], first, second: car_of(other) }
}

fn car_of(row: Row) -> Str { unicode.trim(row.cell(:car)) }
