// Decides what the car was doing at a moment, however many trip records overlap there.
import ./trip { Trip }

pub table Category | label: Str    | meaning: Str {
  carrying         | "Carrying"    | "A passenger is aboard"
  fetching         | "Fetching"    | "Empty, going to a pickup"
  cruising         | "Cruising"    | "Empty, between jobs"
  unexplained      | "Unexplained" | "No job accounts for it"
}

pub spec fn is_aboard(trips: [Trip], moment: Int) -> Bool {
  any trip in trips {
    trip.pickup is some(pickup) and pickup <= moment < trip.ended
  }
}

pub spec fn has_job(trips: [Trip], moment: Int) -> Bool {
  any trip in trips { trip.accepted <= moment < trip.ended }
}

pub spec fn is_between_jobs(trips: [Trip], longest_wait: Int, moment: Int) -> Bool {
  any earlier in trips {
    any later in trips {
      earlier.ended <= moment < later.accepted and later.accepted - earlier.ended <= longest_wait
    }
  }
}

// This is the definition that the code is proved against.
pub spec fn true_category(trips: [Trip], longest_wait: Int, moment: Int) -> Category {
  if is_aboard(trips, moment) { return :carrying }
  if has_job(trips, moment) { return :fetching }
  if is_between_jobs(trips, longest_wait, moment) { :cruising } else { :unexplained }
}

// A gap between jobs that's over `longest_wait` seconds is taken to be time off duty.
pub fn category_at(trips: [Trip], longest_wait: Int, moment: Int) -> Category {
  claim result == true_category(trips, longest_wait, moment)

  if trips.any(trip => trip.ride().has(moment)) { return :carrying }
  if trips.any(trip => trip.approach().has(moment)) { return :fetching }
  gap_start = last_end(trips, moment) else return :unexplained
  is_short = trips.any(trip => moment < trip.accepted and trip.accepted - gap_start <= longest_wait)
  if is_short { :cruising } else { :unexplained }
}

fn last_end(trips: [Trip], moment: Int) -> Int? {
  claim if result is some(end) { end <= moment and trips.any(trip => trip.ended == end) }
  claim every trip in trips {
    if trip.ended <= moment { result is some(end) and trip.ended <= end }
  }

  var latest: Int? = none
  for trip in trips {
    if trip.ended <= moment { latest = max(trip.ended, latest else trip.ended) }
  }

  latest
}

// Returns the next moment at which a job is accepted, picked up or ended, or else `limit`.
pub fn next_event(trips: [Trip], moment: Int, limit: Int) -> Int {
  require moment < limit
  claim moment < result <= limit
  claim is_uneventful(trips, moment, result)

  var next = limit
  for trip in trips {
    pickup = trip.pickup else trip.ended
    if moment < trip.accepted < next { next = trip.accepted }
    if moment < pickup < next { next = pickup }
    if moment < trip.ended < next { next = trip.ended }
  }

  next
}

pub spec fn is_uneventful(trips: [Trip], from: Int, to: Int) -> Bool {
  every trip in trips {
    not (from < trip.accepted < to)
      and not (from < trip.ended < to)
      and not (from < (trip.pickup else trip.ended) < to)
  }
}

pub proof fn category_holds_between_events(trips: [Trip], longest_wait: Int, from: Int, to: Int) {
  require is_uneventful(trips, from, to)
  claim every moment in from..to {
    true_category(trips, longest_wait, moment) == true_category(trips, longest_wait, from)
  }
}
