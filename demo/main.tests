test "over a whole day, Miso has three meals and the antenna is on for under 1% of the time" {
  kitchen = live_a_day()
  expect kitchen.driver.visits().map(visit => (visit.cat, visit.is_allowed, visit.found_lid_open))
    == [
      (bandit, false, false),
      (miso, true, true),
      (miso, false, false),
      (miso, true, true),
      (bandit, false, false),
      (miso, false, false),
      (miso, true, true),
      (bandit, false, true),
    ]
  expect kitchen.board.antenna_time < 24h / 100
  expect kitchen.board.lid.position() == :shut
  expect kitchen.bowl_reports.map(((name, report)) => (name, report.best_setting))
    == [("plastic", 20), ("steel", 43)]
}
