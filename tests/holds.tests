// The owner holds the lid open to fill the bowl.

import feeder { Feeder }
import ../simulator { Cat }
import ./cats { bandit, miso }
import ./kitchen { Kitchen, kitchen_with_claw }

// A hold was asked for at 30 s, and it's now 35 s.
fn kitchen_on_hold() -> Kitchen {
  var kitchen = Kitchen {}
  kitchen.run(30s)
  kitchen.driver.start_hold()
  kitchen.expect_lid_stays(0, 5s)
  kitchen
}

test "a hold keeps a lifted lid open for two minutes" {
  var kitchen = kitchen_on_hold()
  kitchen.board.lid.force_to(100)
  kitchen.expect_lid_stays_until(100, 150s)
  kitchen.expect_lid_shut_by(152s)
}

test "asking for a hold again starts its two minutes again" {
  var kitchen = kitchen_on_hold()
  kitchen.board.lid.force_to(100)
  kitchen.expect_lid_stays_until(100, 100s)
  kitchen.driver.start_hold()
  kitchen.expect_lid_stays_until(100, 220s)
  kitchen.expect_lid_shut_by(222s)
}

test "a hold can be ended early, even just after it's asked for again" {
  var kitchen = kitchen_on_hold()
  kitchen.board.lid.force_to(100)
  kitchen.expect_lid_stays_until(100, 60s)
  if each(false, true) { kitchen.driver.start_hold() }
  kitchen.driver.end_hold()
  kitchen.expect_lid_shut_by(62s)
}

test "a hold's two minutes start at the next step, however late that is" {
  var kitchen = Kitchen {}
  kitchen.run(30s)
  kitchen.driver.start_hold()
  kitchen.board.lid.force_to(100)
  kitchen.board.wait_until(1h)
  kitchen.expect_lid_stays_until(100, 1h + 2m)
  kitchen.expect_lid_shut_by(1h + 2m + 2s)
}

test "ending a hold when there's none does nothing" {
  var ended = kitchen_with_claw(), left_alone = kitchen_with_claw()
  for seconds in 31..40 {
    ended.driver.end_hold()
    expect ended.moves_until(seconds * 1s) == left_alone.moves_until(seconds * 1s)
  }
}

test "a new driver has no hold" {
  var kitchen = kitchen_on_hold()
  kitchen.board.lid.force_to(100)
  kitchen.driver = Feeder.new([miso])
  kitchen.expect_lid_shut_by(40s)
}

test "a hold doesn't open the lid for Bandit" {
  var kitchen = kitchen_on_hold()
  kitchen.expect_lid_stays_until(0, 40s)
  kitchen.expect_lid_stays_until(0, 200s, [Cat { tag: bandit }])
  expect kitchen.driver.visits().map(visit => (visit.cat, visit.found_lid_open))
    == [(bandit, false)]
}

test "Miso opens the lid during a hold, and it stays open until that's over" {
  var kitchen = kitchen_on_hold()
  kitchen.run(1500ms, [Cat { tag: miso }])
  kitchen.expect_lid_stays_until(100, 150s)
  kitchen.expect_lid_shut_by(152s)
  expect kitchen.driver.visits().map(visit => (visit.cat, visit.found_lid_open)) == [(miso, true)]
}

test "the end of a hold doesn't close the lid on Miso" {
  var kitchen = kitchen_on_hold()
  kitchen.board.lid.force_to(100)
  kitchen.expect_lid_stays_until(100, 140s)
  kitchen.expect_lid_stays_until(100, 200s, [Cat { tag: miso }])
  kitchen.expect_lid_shut_by(205s)
}

test "a lid that's lifted during a hold isn't forced" {
  var kitchen = kitchen_on_hold()
  kitchen.prop_lid(45)
  kitchen.expect_lid_stays_until(45, 150s)
  kitchen.expect_lid_backs_fully_off(45, 152s)
}

test "a lid that's lifted during a hold isn't forced, even if no step senses it until afterward" {
  var kitchen = kitchen_on_hold()
  kitchen.prop_lid(45)
  kitchen.driver.end_hold()
  kitchen.expect_lid_backs_fully_off(45, 38s)
}

test "a lid can be forced again after a hold" {
  var kitchen = kitchen_on_hold()
  kitchen.expect_lid_stays_until(0, 151s)
  kitchen.prop_lid(1)
  moves = kitchen.moves_until(170s)
  expect moves.size >= 15 and moves.all(move => move.percent_open <= 25)
}
