// Adds up the miles in a selection.
import ./category { Category, true_category }
import ./ledger { Ledger, boundary }
import ./odometer { Mileage }
import ./span { Span }

// Goes through the time a second at a time, and counts what the odometer gained in each second
// that's in this category. It knows nothing of segments, and can't count a second twice.
pub spec fn true_category_distance(ledger: Ledger, category: Category, from: Int, to: Int) -> Int {
  decreases max(to - from, 0)

  if to <= from { return 0 }
  is_counted = true_category(ledger.trips, ledger.longest_wait, to - 1) == category
  gained = ledger.odometer.at(to) - ledger.odometer.at(to - 1)
  true_category_distance(ledger, category, from, to - 1) + if is_counted { gained } else { 0 }
}

proof fn distance_over_a_segment(
  ledger: Ledger,
  category: Category,
  start: Int,
  from: Int,
  to: Int,
  found: Category,
) {
  require start <= from <= to
  require every moment in from..to {
    true_category(ledger.trips, ledger.longest_wait, moment) == found
  }

  claim true_category_distance(ledger, category, start, to)
      - true_category_distance(ledger, category, start, from)
    == if found == category { ledger.odometer.at(to) - ledger.odometer.at(from) } else { 0 }
  decreases to - from

  if from < to {
    distance_over_a_segment(ledger, category, start, from, to - 1, found)
  }
}

proof fn categories_add_up(ledger: Ledger, from: Int, to: Int) {
  require from <= to
  claim true_category_distance(ledger, :carrying, from, to)
      + true_category_distance(ledger, :fetching, from, to)
      + true_category_distance(ledger, :cruising, from, to)
      + true_category_distance(ledger, :unexplained, from, to)
    == ledger.odometer.at(to) - ledger.odometer.at(from)
  decreases to - from

  if from < to { categories_add_up(ledger, from, to - 1) }
}

fn distance(ledger: Ledger, category: Category, span: Span) -> Int {
  require ledger.span().covers(span)
  claim result == true_category_distance(ledger, category, span.from, span.to)
  claim result >= 0

  var tenths = 0
  for index, segment in ledger.segments {
    invariant tenths == true_category_distance(
      ledger,
      category,
      span.from,
      min(max(boundary(ledger.segments, ledger.span().from, index), span.from), span.to),
    )

    part = segment.span.within(span)
    proof distance_over_a_segment(ledger, category, span.from, part.from, part.to, segment.category)
    if segment.category == category and part.from < part.to {
      tenths += ledger.odometer.distance(part)
    }
  }

  tenths
}

// `start` and `end` are what the odometer read.
pub type Tally {
  pub readonly start: Mileage,
  pub readonly end: Mileage,
  pub readonly carrying: Int,
  pub readonly fetching: Int,
  pub readonly cruising: Int,
  pub readonly unexplained: Int,
}
  claim @carrying + @fetching + @cruising + @unexplained == @end - @start
  claim @carrying >= 0 and @fetching >= 0 and @cruising >= 0 and @unexplained >= 0

pub fn Tally.new(ledger: Ledger, span: Span) -> Tally {
  require ledger.span().covers(span)
  claim result.start == ledger.odometer.at(span.from) and result.end == ledger.odometer.at(span.to)
  claim every category: Category {
    result.tenths(category) == true_category_distance(ledger, category, span.from, span.to)
  }

  proof categories_add_up(ledger, span.from, span.to)
  Tally {
    start: ledger.odometer.at(span.from),
    end: ledger.odometer.at(span.to),
    carrying: distance(ledger, :carrying, span),
    fetching: distance(ledger, :fetching, span),
    cruising: distance(ledger, :cruising, span),
    unexplained: distance(ledger, :unexplained, span),
  }
}

pub fn Tally.total(self) -> Int {
  claim result == @carrying + @fetching + @cruising + @unexplained

  @end - @start
}

pub fn Tally.tenths(self, category: Category) -> Int {
  match category {
    :carrying => @carrying
    :fetching => @fetching
    :cruising => @cruising
    :unexplained => @unexplained
  }
}

// Returns a category's share of the miles in tenths of a percent, or none if there are no miles.
// It's the running total that's rounded, so that the four shares come to exactly 100%.
pub fn Tally.share(self, category: Category) -> Int? {
  claim (result is none) == (@total() == 0)
  claim if result is some(share) {
    -@total() < share * @total() - 1000 * @tenths(category) < @total()
  }

  if @total() == 0 { return none }
  earlier = match category {
    :carrying => 0
    :fetching => @carrying
    :cruising => @carrying + @fetching
    :unexplained => @carrying + @fetching + @cruising
  }

  thousandths(earlier + @tenths(category), @total()) - thousandths(earlier, @total())
}

pub fn thousandths(part: Int, whole: Int) -> Int {
  require 0 <= part <= whole and whole > 0
  claim 0 <= result <= 1000
  claim (part > 0 or result == 0) and (part < whole or result == 1000)

  (2000 * part + whole) / (2 * whole)
}

pub proof fn shares_add_up(tally: Tally) {
  require tally.total() > 0
  claim (tally.share(:carrying) else 0)
      + (tally.share(:fetching) else 0)
      + (tally.share(:cruising) else 0)
      + (tally.share(:unexplained) else 0)
    == 1000

  // However many rides are shared, nobody is told that over 100% of the miles were paid for.
  claim every category: Category { 0 <= (tally.share(category) else 0) <= 1000 }
}

// The time that's spent in a category, apart from any that's spent parked.
pub fn seconds_spent(ledger: Ledger, category: Category, span: Span) -> Int {
  ledger.segments.sum(it => if it.category == category and not it.is_parked {
    it.span.within(span).seconds()
  } else {
    0
  })
}

pub fn seconds_parked(ledger: Ledger, span: Span) -> Int {
  ledger.segments.sum(it => if it.is_parked { it.span.within(span).seconds() } else { 0 })
}

// What a spreadsheet would get by adding up the rides, which counts shared miles more than once.
pub fn sum_of_rides(ledger: Ledger, span: Span) -> Int {
  ledger.trips.sum(trip => ledger.odometer.distance(trip.ride().within(span)))
}
