test "over a whole day, Miso has three meals and the antenna is on for under 1% of the time" {
  kitchen = live_a_day()
  expect kitchen.driver.visits().map(visit => (visit.cat, visit.found_lid_open))
    == [(bandit, false), (miso, true), (miso, true), (bandit, false), (miso, true), (bandit, true)]
  expect kitchen.board.antenna_time < 24h / 100
  expect kitchen.board.lid.position() == :shut
}
