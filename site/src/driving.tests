// Steps and questions that the page's tests share.
//
// Most of them open the example morning, whose 200 minutes from 08:00 go like this:
//
//     unexplained   0-4, 128-140
//     fetching      4-10, 40-48, 102-105, 110-112
//     carrying      10-40, 48-60, 112-128
//     cruising      60-80, 100-102, 105-110
//     parked        80-100, 140-200
import json
import test_tabs { BrowserTab, css, open_blank_tab, wait }
import ./records/records { Records }
import ./sample/sample

pub fn open_records(records: Records) -> BrowserTab {
  tab = open_blank_tab()
  tab.store(:local, "records", json.encode(records))
  tab.visit("/")
  tab
}

pub fn open_morning() -> BrowserTab { open_records(sample.morning()) }

pub fn flip_to(tab: BrowserTab, axis: Str) {
  tab.click(axis)
  wait(1s)
}

// The paid share, the four categories and the odometer's difference.
pub fn figures(tab: BrowserTab) -> Text { tab.texts(css(".summary strong")).join(" | ") }
