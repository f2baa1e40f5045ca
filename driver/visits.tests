import ../tests/cats { bandit, miso }

// Miso is due, and Bandit isn't.
fn sighting(cat: Identity, at: Duration, is_lid_open: Bool = false) -> Sighting {
  Sighting { cat, at, is_due: cat == miso, is_lid_open, eating_time: 0s }
}

fn log_of(sightings: [(Identity, Duration)], capacity: Capacity = 9) -> VisitLog {
  var log = VisitLog(capacity)
  for (cat, at) in sightings { log.record(sighting(cat, at)) }
  log
}

fn VisitLog.spans(self) -> List<(Identity, Duration, Duration)> {
  @visits.map(visit => (visit.cat, visit.arrived, visit.last_seen))
}

test "a pause of over ten seconds starts a new visit" {
  log = log_of([(miso, 1s), (miso, 11s), (miso, 21_001ms), (miso, 22s)])
  expect log.spans() == [(miso, 1s, 11s), (miso, 21_001ms, 22s)]
}

test "two cats that are there together have one visit each" {
  log = log_of([(miso, 1s), (bandit, 2s), (miso, 3s), (bandit, 4s)])
  expect log.spans() == [(miso, 1s, 3s), (bandit, 2s, 4s)]
  expect log.visits.map(visit => visit.is_allowed) == [true, false]
}

test "a visit remembers that the lid was open at some time" {
  var log = VisitLog(1)
  log.record(sighting(bandit, 1s))
  expect not log.visits[0].found_lid_open
  log.record(sighting(bandit, 2s, is_lid_open: true))
  log.record(sighting(bandit, 3s))
  expect log.visits[0].found_lid_open
}

test "a full list of visits that all found the lid shut drops the oldest, and counts it" {
  log = log_of([(miso, 1m), (bandit, 2m), (miso, 3m), (miso, 4m)], capacity: 2)
  expect log.spans() == [(miso, 3m, 3m), (miso, 4m, 4m)] and log.dropped == 2
}

test "in a list of 256, the latest 128 visits at an open lid outlast any number at a shut one" {
  var log = VisitLog(256)
  for number in 0..1300 {
    log.record(sighting(miso, number * 1m, is_lid_open: number < 300))
  }

  at_open_lid = log.visits.filter(visit => visit.found_lid_open)
  expect at_open_lid.map(visit => visit.arrived / 1m) == List.filled_by(128, at => 172 + at)
  expect log.visits.size == 256 and log.dropped == 1300 - 256
}

test "in a list of odd size, the visits at a shut lid only go first if they're more than half" {
  (is_second_open, kept) = each((true, 2m), (false, 1m))
  var log = VisitLog(3)
  for (at, is_lid_open) in [(1m, true), (2m, is_second_open), (3m, false), (4m, false)] {
    log.record(sighting(miso, at, is_lid_open))
  }

  expect log.visits.map(visit => visit.arrived) == [kept, 3m, 4m]
}

test "the visits that are left stay in order" {
  log = log_of([(miso, 1m), (miso, 2m), (bandit, 3m), (miso, 4m), (bandit, 5m)], capacity: 4)
  expect log.visits.map(visit => visit.arrived) == [2m, 3m, 4m, 5m] and log.dropped == 1
}

test "a visit that's dropped while it's going on is counted, and starts again" {
  log = log_of([(miso, 1s), (bandit, 2s), (miso, 3s)], capacity: 1)
  expect log.spans() == [(miso, 3s, 3s)] and log.dropped == 2
}

test "a single sighting at an open lid is remembered" {
  var log = VisitLog(1)
  log.record(sighting(bandit, 1s, is_lid_open: true))
  expect log.visits[0].found_lid_open
}

test "a visit only adds up the eating time between its own sightings" {
  var log = VisitLog(1)
  log.record(sighting(miso, 1s, is_lid_open: true))
  log.record(sighting(bandit, 2s, is_lid_open: true))
  for (at, eating_time) in [(3s, 2s), (4s, 1s), (7s, 3s)] {
    log.record(Sighting { ..sighting(miso, at, is_lid_open: true), eating_time })
  }

  expect log.spans() == [(miso, 3s, 7s)] and log.visits[0].eating_time == 4s
}

test "a visit is allowed if its cat was due at any sighting" {
  var log = VisitLog(1)
  due_at = each(1s, 2s, 3s)
  for at in [1s, 2s, 3s] {
    log.record(Sighting { ..sighting(miso, at), is_due: at == due_at })
    expect log.visits[0].is_allowed == (at >= due_at)
  }
}
