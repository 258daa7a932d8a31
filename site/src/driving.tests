// Steps and questions that the page's tests share.
//
// Most of them open the example morning, whose 200 minutes from 08:00 go like this:
//
//     unexplained   0-4, 128-140
//     fetching      4-10, 40-48, 102-105, 110-112
//     carrying      10-40, 48-60, 112-128
//     cruising      60-80, 100-102, 105-110
//     parked        80-100, 140-200
import json
import test_tabs { BrowserTab, css, open_blank_tab, wait }
import ./records/records { Records }
import ./sample/sample

pub fn open_records(records: Records) -> BrowserTab {
  tab = open_blank_tab()
  tab.store(:local, "records", json.encode(records))
  tab.visit("/")
  tab
}

pub fn open_morning() -> BrowserTab { open_records(sample.morning()) }

pub fn flip_to(tab: BrowserTab, axis: Str) {
  tab.click(axis)
  wait(1s)
}

// The paid share, the four categories and the odometer's difference.
pub fn figures(tab: BrowserTab) -> Text { tab.texts(css(".summary strong")).join(" | ") }

pub fn selected(tab: BrowserTab) -> Text { tab.texts(css("#period")).join("") }

pub fn cautions(tab: BrowserTab) -> Text { tab.texts(css(".cautions")).join("") }

// Returns a column of the trips' table, from top to bottom. The first column is number 1.
pub fn cells(tab: BrowserTab, number: Int) -> List<Text> {
  tab.texts(css(".trips tbody tr > :nth-child({number})"))
}

// Opens the dialog, and fills both boxes.
pub fn paste(tab: BrowserTab, readings: Str, trips: Str) {
  tab.click("Paste records")
  tab.type("Odometer readings", readings)
  tab.type("Trip records", trips)
}

// Returns the alerts of the readings' box, and then those of the trips' box.
pub fn alerts(tab: BrowserTab) -> List<List<Text>> {
  ["first", "last"].map(box => tab.texts(css(".sheet-field:{box}-child [role=alert]")))
}

// A position runs from 0 at the left of a strip to 1 at its right.
pub fn point(tab: BrowserTab, position: F64, strip: Str = "#whole") {
  tab.point_at(css(strip), position * tab.bounding_box(css(strip)).width, 30.0)
}

pub fn drag(tab: BrowserTab, from: F64, to: F64, strip: Str = "#whole") {
  point(tab, from, strip: strip)
  tab.pointer_down()
  point(tab, to, strip: strip)
  tab.pointer_up()
}

// Both times are on the example morning.
pub fn select_times(tab: BrowserTab, start: Str, end: Str) {
  tab.click(css("#period"))
  tab.type("Start", "2026-06-01T{start}")
  tab.type("End", "2026-06-01T{end}")
  tab.click("Select")
}

// Where an element is drawn along a strip, in whole percents.
pub fn drawn_at(tab: BrowserTab, target: Str, strip: Str = "#whole") -> (F64, F64) {
  (frame, box) = (tab.bounding_box(css(strip)), tab.bounding_box(target))
  left = (box.x - frame.x) / frame.width
  ((100.0 * left).round(), (100.0 * (left + box.width / frame.width)).round())
}
