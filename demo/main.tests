test "over a whole day, Miso has three meals and the antenna is on for under 1% of the time" {
  kitchen = live_a_day()
  expect kitchen.driver.visits().map(visit => (visit.cat, visit.is_allowed, visit.found_lid_open))
    == [
      (bandit, false, false),
      (miso, true, true),
      (miso, false, false),
      (miso, true, true),
      (bandit, false, false),
      (miso, false, false),
      (miso, true, true),
      (bandit, false, true),
    ]
  expect kitchen.board.antenna_time < 24h / 100
  expect kitchen.board.lid.position() == :shut
  expect kitchen.bowl_reports.map(((name, report)) => (name, report.best_setting))
    == [("plastic", 20), ("steel", 43)]
}

test "a cat who leaves just before the lid opens isn't said to have been shut out" {
  var kitchen = Kitchen { driver: Feeder.new([miso]) }
  kitchen.wait_until(10s)
  kitchen.board.cats = [Cat { tag: miso }]
  kitchen.wait_until(10.4s)
  expect kitchen.driver.visits().map(visit => describe(visit))
    == ["00:00:10 to 00:00:10  Miso    0ca7f00d  allowed, but didn't find the lid open"]
}
