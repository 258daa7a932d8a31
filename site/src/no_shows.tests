// A job that's canceled with no drop-off carried nobody.
import test_tabs { BrowserTab, css }
import ./driving { figures, open_records }
import ./records/pasting { records_of }

with test_tabs

// The car drives eight miles from 08:00 to 08:20.
fn open_job(job: Str) -> BrowserTab {
  open_records(
    records_of(
      ["@08:00,100", "@08:05,102", "@08:20,108"],
      ["trip,accepted,pickup,dropoff,canceled,miles", job],
    )
  )
}

test "a no-show is a canceled job, whatever its pickup time or its miles" {
  set_time_limit(2m)
  (pickup, miles) = each(("08:05", ""), ("08:25", ""), ("08:05", "6"))
  tab = open_job("A,@08:00,@{pickup},,@08:20,{miles}")
  expect figures(tab) == "0.0% | 0.0 mi | 8.0 mi | 0.0 mi | 0.0 mi | 8.0 mi"
  expect tab.is_visible(css(".trips td", text: "Canceled"))
  tab.click("Paste records")
  expect tab.texts(css(".found"))[1] == "1 trip, 1 canceled"
}

test "a job with a pickup and a drop-off is a ride, even if it has a canceled time" {
  tab = open_job("A,@08:00,@08:05,@08:20,@08:20")
  expect figures(tab) == "75.0% | 6.0 mi | 2.0 mi | 0.0 mi | 0.0 mi | 8.0 mi"
  expect tab.is_visible(css(".trips td", text: "Solo"))
  tab.click("Paste records")
  expect tab.texts(css(".found"))[1] == "1 trip, 0 canceled"
}
