import ../tests/cats { bandit, miso }

// The eating time at each sighting, which is a cat, a time and whether she could eat.
fn times(sightings: [(Identity, Duration, Bool)]) -> List<Duration> {
  var timer = EatingTimer.new()
  sightings.map(((cat, at, can_eat)) => timer.record(cat, at, can_eat))
}

test "sightings that are over ten seconds apart have no eating time between them" {
  expect times([(miso, 1s, true), (miso, 11s, true), (miso, 21_001ms, true), (miso, 22s, true)])
    == [0s, 10s, 0s, 999ms]
}

test "eating time needs a cat to be able to eat at both sightings, and at each one between them" {
  expect times([(miso, 1s, false), (miso, 2s, true), (miso, 3s, false), (miso, 4s, true)])
    == [0s, 0s, 0s, 0s]
}

test "each cat is timed by her own sightings" {
  expect times([(miso, 1s, true), (bandit, 2s, true), (bandit, 3s, false), (miso, 5s, true)])
    == [0s, 0s, 0s, 4s]
}

test "passing cats don't pile up in memory" {
  var timer = EatingTimer.new()
  for number in 0..1000 {
    _ = timer.record(Identity { number: u32(number) }, number * 250ms, true)
  }

  expect timer.seen_eating.size == 41
}
