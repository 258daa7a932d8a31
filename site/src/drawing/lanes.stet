import ../rules/trip { Trip }

// Puts each trip in the first lane that's free, so that overlapping records are drawn apart.
pub fn into_lanes(trips: [Trip]) -> List<List<Trip>> {
  var lanes = List<List<Trip>>()
  for trip in trips.sorted_by(it => it.accepted) {
    match lanes.find_where(lane => lane[lane.size - 1].ended <= trip.accepted) {
      some(free) => lanes[free].push(trip)
      none => lanes.push([trip])
    }
  }

  lanes
}
