const miso = Identity { number: 0x0ca7_f00d }
const bandit = Identity { number: 0x0ca7_f00c }

// The eating time at each sighting, which is a cat, a time and whether the lid was open.
fn times(sightings: [(Identity, Duration, Bool)]) -> List<Duration> {
  var timer = EatingTimer.new()
  sightings.map(((cat, at, is_lid_open)) => timer.record(cat, at, is_lid_open))
}

test "sightings that are over ten seconds apart have no eating time between them" {
  expect times([(miso, 1s, true), (miso, 11s, true), (miso, 21_001ms, true), (miso, 22s, true)])
    == [0s, 10s, 0s, 999ms]
}

test "both sightings have to find the lid open, with none between them that found it shut" {
  expect times([(miso, 1s, false), (miso, 2s, true), (miso, 3s, false), (miso, 4s, true)])
    == [0s, 0s, 0s, 0s]
}

test "each cat is timed by her own sightings" {
  expect times([(miso, 1s, true), (bandit, 2s, true), (bandit, 3s, false), (miso, 5s, true)])
    == [0s, 0s, 0s, 4s]
}

test "passing cats don't pile up in memory" {
  var timer = EatingTimer.new()
  for number in 0..1000 {
    _ = timer.record(Identity { number: u32(number) }, number * 250ms, true)
  }

  expect timer.seen_eating.size == 41
}
