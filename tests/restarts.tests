// A new driver takes over the board, or the program stalls.

import feeder { Feeder }
import ../simulator { Cat, Obstacle }
import ./cats { miso, tofu }
import ./kitchen { kitchen_with_open_lid }

test "a restart in the middle of a meal doesn't close the lid on Miso" {
  var kitchen = kitchen_with_open_lid()
  kitchen.driver = Feeder.new([miso])
  kitchen.expect_lid_stays(100, 10s, [Cat { tag: miso }])
}

test "nor does a program that stalls for an hour, even during a read" {
  var kitchen = kitchen_with_open_lid()
  kitchen.run(each(10ms, 100ms), [Cat { tag: miso }])
  kitchen.board.wait_until(1h)
  kitchen.expect_lid_stays(100, 10s, [Cat { tag: miso }])
}

// The board panics if it's tuned or probed during a read.
test "a restart in the middle of a read leaves the antenna alone until that's over" {
  var kitchen = kitchen_with_open_lid()
  kitchen.run(10ms, [Cat { tag: miso }])
  kitchen.driver = Feeder.new([miso, tofu])
  kitchen.expect_lid_stays(100, 10s, [Cat { tag: tofu }])
}

test "a restart while the lid is closing doesn't leave it pressing on a cat" {
  var kitchen = kitchen_with_open_lid()
  kitchen.board.lid.under = Obstacle { percent_open: 40 }
  kitchen.run(3100ms)
  expect kitchen.board.lid.motion == :closing

  kitchen.driver = Feeder.new([miso])
  kitchen.run(10s)
  expect kitchen.board.lid.longest_pinch <= 13ms
}
