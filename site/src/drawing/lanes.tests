import ../rules/fixtures { Job, generated_trips }

test "every trip gets a lane, and overlaps nothing in it" (jobs: List<Job>) {
  lanes = into_lanes(generated_trips(jobs))
  expect lanes.sum(lane => lane.size) == jobs.size
  for lane in lanes {
    expect lane.all(trip => lane.count(other => other.job().overlaps(trip.job())) <= 1)
  }
}
