// The owner's list of visits.

import feeder { Feeder, Identity, Visit }
import ../simulator { Cat, Obstacle }
import ./cats { bandit, miso, tofu }
import ./kitchen { Kitchen, kitchen_with_open_lid }

test "the owner sees who came, when, whether the lid was open, and for how long they ate" {
  var kitchen = Kitchen {}
  kitchen.run(10s)
  kitchen.run(20s, [Cat { tag: bandit }])
  kitchen.run(30s)
  kitchen.run(20s, [Cat { tag: miso }])
  kitchen.run(2s, [Cat { tag: bandit }])
  kitchen.run(30s)
  expect kitchen.driver.visits() == [
    Visit {
      cat: bandit,
      is_allowed: false,
      arrived: 10.25s,
      last_seen: 29.75s,
      found_lid_open: false,
      eating_time: 0s,
    },
    Visit {
      cat: miso,
      is_allowed: true,
      arrived: 60.25s,
      last_seen: 79.75s,
      found_lid_open: true,
      eating_time: 19.25s,
    },
    Visit {
      cat: bandit,
      is_allowed: false,
      arrived: 80.25s,
      last_seen: 81.75s,
      found_lid_open: true,
      eating_time: 1.5s,
    },
  ]
}

test "each of two allowed cats is fed, and is listed as allowed" {
  var kitchen = Kitchen { driver: Feeder.new([miso, tofu]) }
  for (cat, percent_open) in [(tofu, 100), (bandit, 0), (miso, 100)] {
    kitchen.run(1600ms, [Cat { tag: cat }])
    kitchen.expect_lid_stays(percent_open, 5s, [Cat { tag: cat }])
    kitchen.run(5s)
  }

  expect kitchen.driver.visits().map(visit => (visit.cat, visit.is_allowed, visit.found_lid_open))
    == [(tofu, true, true), (bandit, false, false), (miso, true, true)]
}

test "a cat who leaves before the lid opens for her is listed as allowed, at a shut lid" {
  var kitchen = Kitchen {}
  kitchen.run_until(10s)
  kitchen.run_until(10.4s, [Cat { tag: miso }])
  kitchen.run_until(12s)
  expect kitchen.board.lid.position() == :open
  kitchen.expect_lid_shut_by(15s)
  expect kitchen.driver.visits() == [
    Visit {
      cat: miso,
      is_allowed: true,
      arrived: 10.25s,
      last_seen: 10.25s,
      found_lid_open: false,
      eating_time: 0s,
    },
  ]
}

test "a thief who's a little further off than Miso shares her open lid, and isn't listed" {
  var kitchen = Kitchen {}
  kitchen.run_until(10s)
  kitchen.run_until(12s, [Cat { tag: miso }])
  kitchen.expect_lid_stays_until(100, 20s, [Cat { tag: miso }])
  kitchen.expect_lid_stays_until(100, 80s, [
    Cat { tag: miso },
    Cat { tag: bandit, distance_mm: 75 },
  ])
  kitchen.run_until(100s)
  expect kitchen.driver.visits().map(visit => visit.cat) == [miso]
}

test "a thief at a lid that's stuck ajar is listed as finding it open" {
  var kitchen = Kitchen {}
  obstacle = Obstacle { percent_open: each(1, 50, 99) }
  kitchen.board.lid.force_to(obstacle.percent_open)
  (kitchen.board.lid.under, kitchen.board.lid.on_top) = (obstacle, obstacle)
  kitchen.run(10s, [Cat { tag: bandit }])
  expect kitchen.board.lid.position() == :ajar
  expect kitchen.driver.visits().map(visit => (visit.cat, visit.found_lid_open)) == [(bandit, true)]
}

test "a thief is still listed after the lid has met resistance" {
  var kitchen = kitchen_with_open_lid()
  kitchen.board.lid.under = Obstacle { percent_open: 40 }
  kitchen.run(5s)
  expect kitchen.driver.last_blocked() is not none

  kitchen.board.lid.under = none
  kitchen.run(5s)
  kitchen.run(2s, [Cat { tag: bandit }])
  expect kitchen.driver.visits().map(visit => (visit.cat, visit.found_lid_open))
    == [(miso, true), (bandit, false)]
}

test "a cat whose second read is collected late is listed, though the lid doesn't open" {
  var kitchen = Kitchen {}
  cat = each(miso, bandit)
  kitchen.run(510ms, [Cat { tag: cat }])
  kitchen.board.wait_until(each(4s, 1h))
  kitchen.run(1us, [Cat { tag: cat }])
  kitchen.expect_lid_stays(0, 10s)
  expect kitchen.driver.visits().map(visit => (visit.cat, visit.arrived)) == [(cat, 500ms)]
}

test "a cat is listed even if she has left by the time that her second read is collected" {
  var kitchen = Kitchen {}
  kitchen.run(537ms, [Cat { tag: bandit }])
  kitchen.board.cats = []
  kitchen.board.wait_until(4s)
  kitchen.run(1s)
  expect kitchen.driver.visits().map(visit => (visit.cat, visit.arrived)) == [(bandit, 500ms)]
}

test "the owner is told when visits were dropped" {
  var kitchen = Kitchen { driver: Feeder.new([miso], max_visits: 2) }
  for _ in 0..5 {
    kitchen.run(1s, [Cat { tag: bandit }])
    kitchen.run(15s)
  }

  expect kitchen.driver.visits().size == 2 and kitchen.driver.dropped_visits() == 3
}

test "by default, the latest 256 visits are kept" {
  var kitchen = Kitchen {}
  kitchen.run(250ms)
  for number in 0..257 {
    kitchen.run(500ms, [Cat { tag: Identity { number: u32(number) } }])
    kitchen.run(250ms)
  }

  expect kitchen.driver.visits().map(visit => Int(visit.cat.number))
    == List.filled_by(256, at => at + 1)
  expect kitchen.driver.dropped_visits() == 1
}

test "a long nap at the edge of the range doesn't push Miso's meal off the list" {
  set_time_limit(120s)
  var kitchen = Kitchen {}
  kitchen.run(10s)
  kitchen.run(90s, [Cat { tag: miso }])
  kitchen.run(100s)
  kitchen.run(8h, [Cat { tag: bandit, distance_mm: 158 }])
  expect kitchen.driver.visits().size == 256 and kitchen.driver.dropped_visits() > 0
  expect kitchen.driver.visits()[0].cat == miso
}

test "visits at a shut lid are dropped first, while they're at least half of the list" {
  var kitchen = Kitchen { driver: Feeder.new([miso], max_visits: 4) }, lists = List<List<Int>>()
  for number in 1..=8 {
    kitchen.run_until(number * 1m)
    kitchen.run(10s, [Cat { tag: if number == 1 or number >= 6 { miso } else { bandit } }])
    lists.push(kitchen.driver.visits().map(visit => visit.arrived / 1m))
  }

  expect lists[4..] == [[1, 3, 4, 5], [1, 4, 5, 6], [1, 5, 6, 7], [5, 6, 7, 8]]
  expect kitchen.driver.dropped_visits() == 4
}
