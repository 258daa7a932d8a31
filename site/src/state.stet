// The records that are open, and what's being looked at in them.
import storage
import ./month { Month }
import ./records/records { Records }
import ./rules/drives { RankedDrive }
import ./rules/ledger { Ledger }
import ./rules/span { Span, hour }
import ./rules/tally { Tally }
import ./rules/viewer { Viewer }
import ./sample/sample

const flip_ms = 700.0
const drives_listed = 5

live own_records = storage.slot("records", Records {})
pub live saved_records = @own_records.value

pub var open: Month = Month.read(@own_records.value, hour) else sample_month(hour)
pub var looking: Viewer = @open.first_view(:hours)

tested claim @looking.whole == @open.ledger.span()

// How far the drawing has turned, from 0 for hours to 1 for miles.
pub var blend = 0.0

pub live totals = Tally(@open.ledger, @looking.selection)

pub live longest_drives =
  drives.longest(@open.ledger, @open.drives, @looking.selection, drives_listed)

// A live value can't have a claim of its own. So each function that changes the records, the
// selection or the axis claims this of the two that the page shows.
spec fn are_figures_for(
  ledger: Ledger,
  selection: Span,
  tally: Tally,
  list: [RankedDrive],
) -> Bool {
  ledger.span().covers(selection)
    and tally == Tally(ledger, selection)
    and list == drives.longest(ledger, drives.empty_drives(ledger), selection, 5)
}

fn sample_month(longest_wait: Int) -> Month {
  Month.read(sample.month(), longest_wait) else panic("the sample has readings")
}

pub fn open_sample() { open_month(sample_month(@open.ledger.longest_wait)) }

// Returns false, and changes nothing, if the records have too few readings or more than one car.
pub fn open_records(records: Records) -> Bool {
  open_month(Month.read(records, @open.ledger.longest_wait) else return false)

  // There's room for one set of records, and trying the example mustn't cost someone their own.
  if not sample.is_example(records) { @own_records.set(records) }
  true
}

pub fn forget_records() {
  @own_records.set(Records {})
  open_sample()
}

fn open_month(take month: Month) {
  claim @open == month and @looking.axis == old @looking.axis
  claim @looking.whole == month.ledger.span() and @looking.selection == @looking.whole
  claim are_figures_for(@open.ledger, @looking.selection, @totals, @longest_drives)

  @looking = month.first_view(@looking.axis)
  @open = month
}

pub fn set_longest_wait(seconds: Int) {
  claim @open.ledger.longest_wait == seconds and @open.ledger.trips == old @open.ledger.trips
  claim @open.measured == old @open.measured and @looking == old @looking
  claim if old @looking.whole == old @open.ledger.span() {
    are_figures_for(@open.ledger, @looking.selection, @totals, @longest_drives)
  }

  @open.set_longest_wait(seconds)
}

pub fn select(span: Span) {
  spec ledger = old @open.ledger
  spec chosen = span.within(ledger.span())
  claim if old @looking.whole == ledger.span() and span.overlaps(ledger.span()) {
    @looking.selection == chosen and are_figures_for(ledger, chosen, @totals, @longest_drives)
  }

  @looking.select(span)
}

pub fn select_all() { select(@looking.whole) }

pub fn frame_selection() { @looking.frame(@open.ledger.trimmed(@looking.selection)) }

pub fn select_and_frame(span: Span) {
  select(span)
  frame_selection()
}

pub fn show(span: Span) {
  @looking.frame(span)
  Window.scroll_into_view("close-up")
}

pub fn zoom_in() { @looking.zoom_in() }

pub fn zoom_out() { @looking.zoom_out() }

pub fn pan(steps: Int) { @looking.pan(steps) }

pub fn flip() {
  claim @looking.axis != old @looking.axis
  claim @looking.selection == old @looking.selection and @looking.window == old @looking.window
  claim @open == old @open
  claim if old @looking.whole == old @open.ledger.span() {
    are_figures_for(@open.ledger, @looking.selection, @totals, @longest_drives)
  }

  @looking.flip()
}

// The drawing follows the axis by itself. If `flip` started this, no proof could see past the call.
task turn_drawing {
  restart on @looking.axis

  // It neither selects nor starts the view over.
  claim never uses Viewer.select
  claim before Viewer.new { false }

  (start, goal) = (@blend, if @looking.axis == :miles { 1.0 } else { 0.0 })
  if start != goal and not Window.matches_media("(prefers-reduced-motion: reduce)") {
    first_frame = await Window.next_frame()
    loop {
      progress = (await Window.next_frame() - first_frame) / flip_ms
      if progress >= 1.0 { break }
      @blend = start + (goal - start) * progress * progress * (3.0 - 2.0 * progress)
    }
  }

  @blend = goal
}
