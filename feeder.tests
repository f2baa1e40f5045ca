// Whom the lid opens for, and when it shuts. The other rules each have a file in tests/.

import ./simulator { Cat, Obstacle, plastic_bowl, steel_bowl }
import ./tests/cats { bandit, miso, tofu }
import ./tests/kitchen { Kitchen, kitchen_with_open_lid }

test "the lid opens for Miso, stays open while she eats, and shuts after her" {
  var kitchen = Kitchen {}
  kitchen.board.bowl = each(plastic_bowl, steel_bowl)
  kitchen.expect_lid_stays(0, 10s)
  kitchen.run(1500ms, [Cat { tag: miso }])
  kitchen.expect_lid_stays(100, 1m, [Cat { tag: miso }])
  kitchen.expect_lid_stays(100, 2500ms)
  kitchen.run(1700ms)
  kitchen.expect_lid_stays(0, 10s)
}

test "the lid stays shut for another cat, at any distance, and for one with no tag" {
  var kitchen = Kitchen {}
  worn: Identity? = each(some(bandit), none)
  for distance_mm in 0..250 by 10 {
    kitchen.expect_lid_stays(0, 2s, [Cat { tag: worn, distance_mm }])
  }
}

test "with no allowed cats, the lid stays shut" {
  var kitchen = Kitchen { driver: Feeder.new([]) }
  kitchen.expect_lid_stays(0, 5s, [Cat { tag: miso }])
}

test "one read of Miso as she runs past isn't enough" {
  var kitchen = Kitchen {}
  kitchen.expect_lid_stays(0, 400ms, [Cat { tag: miso }])
  expect kitchen.driver.presence.hears_served_cat()
  kitchen.expect_lid_stays(0, 10s, [Cat { tag: bandit }])
  expect kitchen.driver.visits().map(visit => visit.cat) == [bandit]
}

test "one read of a cat that no probe noticed is followed up in the next round" {
  var kitchen = Kitchen {}
  kitchen.run(10s, [Cat { tag: none }])

  // Her tag comes into range without her moving, so the read at 32 s is the first to hear it.
  kitchen.expect_lid_stays(0, 22.2s, [Cat { tag: miso }])
  kitchen.run(100ms, [Cat { tag: miso }])
  expect kitchen.board.lid.motion == :opening
}

test "a lid that was held shut opens for Miso as soon as its pause is over" {
  var kitchen = Kitchen {}
  kitchen.board.lid.on_top = Obstacle { percent_open: 0 }
  kitchen.run(each(10s, 14s, 18s), [Cat { tag: miso }])
  blocked = try kitchen.driver.last_blocked()

  kitchen.board.lid.on_top = none
  kitchen.run_until(blocked + 3250ms, [Cat { tag: miso }])
  expect kitchen.board.lid.motion == :opening
}

test "a weak tag still opens the lid, and keeps it open" {
  var kitchen = Kitchen {}
  kitchen.run(4s, [Cat { tag: miso, distance_mm: 150 }])
  kitchen.expect_lid_stays(100, 1m, [Cat { tag: miso, distance_mm: 150 }])
}

test "a change of bowl in the middle of a meal doesn't close the lid" {
  var kitchen = kitchen_with_open_lid()
  kitchen.board.bowl = steel_bowl
  kitchen.expect_lid_stays(100, 10s, [Cat { tag: miso }])
}

test "the lid stays open with Bandit waiting behind Miso, and shuts on him when she goes" {
  var kitchen = kitchen_with_open_lid()
  kitchen.expect_lid_stays(100, 10s, [Cat { tag: miso }, Cat { tag: bandit, distance_mm: 110 }])
  kitchen.run(4200ms, [Cat { tag: bandit }])
  kitchen.expect_lid_stays(0, 10s, [Cat { tag: bandit }])
}

test "two cats that are equally near shut each other out, even if both are due" {
  var kitchen = Kitchen { driver: Feeder.new([miso, tofu]) }
  kitchen.run(2s, [Cat { tag: miso }])
  expect kitchen.board.lid.position() == :open

  both: List<Cat> = [Cat { tag: miso }, Cat { tag: each(tofu, bandit) }]
  kitchen.run(5s, both)
  kitchen.expect_lid_stays(0, 10s, both)
}
