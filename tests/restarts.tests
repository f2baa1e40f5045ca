// A new driver takes over the board, or the program stalls or steps late.

import feeder { Feeder }
import ../simulator { Cat, Obstacle }
import ./cats { miso, tofu }
import ./fake_antenna { gentle_hill }
import ./kitchen { Kitchen, kitchen_with_open_lid }

test "a restart in the middle of a meal doesn't close the lid on Miso" {
  var kitchen = kitchen_with_open_lid()
  kitchen.driver = Feeder.new([miso])
  kitchen.expect_lid_stays(100, 10s, [Cat { tag: miso }])
}

test "a stall of an hour, even during a read, doesn't close the lid on Miso" {
  var kitchen = kitchen_with_open_lid()
  kitchen.run(each(10ms, 100ms), [Cat { tag: miso }])
  kitchen.board.wait_until(1h)
  kitchen.expect_lid_stays(100, 10s, [Cat { tag: miso }])
}

// The board panics if it's tuned or probed during a read.
test "a restart in the middle of a read leaves the antenna alone until that's over" {
  var kitchen = kitchen_with_open_lid()
  kitchen.run(10ms, [Cat { tag: miso }])
  kitchen.driver = Feeder.new([miso, tofu])
  kitchen.expect_lid_stays(100, 10s, [Cat { tag: tofu }])
}

test "a restart while the lid is closing doesn't leave it pressing on a cat" {
  var kitchen = kitchen_with_open_lid()
  kitchen.board.lid.under = Obstacle { percent_open: 40 }
  kitchen.run(3100ms)
  expect kitchen.board.lid.motion == :closing

  kitchen.driver = Feeder.new([miso])
  kitchen.run(10s)
  expect kitchen.board.lid.longest_pinch <= 13ms
}

test "steps that are always 1.1 s apart list Miso, but never open the lid" {
  var kitchen = Kitchen.with_levels(gentle_hill(800))
  while kitchen.board.now < 10m {
    step = kitchen.step([Cat { tag: miso }])
    expect step.motion == :stopped
    kitchen.board.wait_until(step.time + 1.1s)
  }

  expect kitchen.driver.visits().map(visit => visit.cat) == [miso]
}
