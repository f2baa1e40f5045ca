import ./simulator { Cat, Obstacle, plastic_bowl, steel_bowl }
import ./tests/cats { bandit, miso, tofu }
import ./tests/kitchen { Kitchen, kitchen_with_claw, kitchen_with_open_lid }

// A hold was asked for at 30 s, and it's now 35 s.
fn kitchen_on_hold() -> Kitchen {
  var kitchen = Kitchen {}
  kitchen.run(30s)
  kitchen.driver.start_hold()
  kitchen.expect_lid_stays(0, 5s)
  kitchen
}

test "the lid opens for Miso, stays open while she eats, and shuts after her" {
  var kitchen = Kitchen {}
  kitchen.board.bowl = each(plastic_bowl, steel_bowl)
  kitchen.expect_lid_stays(0, 10s)
  kitchen.run(1500ms, [Cat { tag: miso }])
  kitchen.expect_lid_stays(100, 1m, [Cat { tag: miso }])
  kitchen.expect_lid_stays(100, 2500ms)
  kitchen.run(1700ms)
  kitchen.expect_lid_stays(0, 10s)
}

test "the lid stays shut for another cat, at any distance, and for one with no tag" {
  var kitchen = Kitchen {}
  worn: Identity? = each(some(bandit), none)
  for distance_mm in 0..250 by 10 {
    kitchen.expect_lid_stays(0, 2s, [Cat { tag: worn, distance_mm }])
  }
}

test "with no allowed cats, the lid stays shut" {
  var kitchen = Kitchen { driver: Feeder.new([]) }
  kitchen.expect_lid_stays(0, 5s, [Cat { tag: miso }])
}

test "one read of Miso as she runs past isn't enough" {
  var kitchen = Kitchen {}
  kitchen.expect_lid_stays(0, 400ms, [Cat { tag: miso }])
  expect kitchen.driver.presence.hears_served_cat()
  kitchen.expect_lid_stays(0, 10s, [Cat { tag: bandit }])
  expect kitchen.driver.visits().map(visit => visit.cat) == [bandit]
}

test "one read of a cat that no probe noticed is followed up in the next round" {
  var kitchen = Kitchen {}
  kitchen.run(10s, [Cat { tag: none }])

  // Her tag comes into range without her moving, so the check at 32 s is the first to hear it.
  kitchen.expect_lid_stays(0, 22.2s, [Cat { tag: miso }])
  kitchen.run(100ms, [Cat { tag: miso }])
  expect kitchen.board.lid.motion == :opening
}

test "a lid that was held shut opens for Miso as soon as its pause is over" {
  var kitchen = Kitchen {}
  kitchen.board.lid.on_top = Obstacle { percent_open: 0 }
  kitchen.run(each(10s, 14s, 18s), [Cat { tag: miso }])
  blocked = try kitchen.driver.last_blocked()

  kitchen.board.lid.on_top = none
  kitchen.run_until(blocked + 3250ms, [Cat { tag: miso }])
  expect kitchen.board.lid.motion == :opening
}

test "a weak tag still opens the lid, and keeps it open" {
  var kitchen = Kitchen {}
  kitchen.run(4s, [Cat { tag: miso, distance_mm: 150 }])
  kitchen.expect_lid_stays(100, 1m, [Cat { tag: miso, distance_mm: 150 }])
}

test "a change of bowl in the middle of a meal doesn't close the lid" {
  var kitchen = kitchen_with_open_lid()
  kitchen.board.bowl = steel_bowl
  kitchen.expect_lid_stays(100, 10s, [Cat { tag: miso }])
}

test "the lid stays open with Bandit waiting behind Miso, and shuts on him when she goes" {
  var kitchen = kitchen_with_open_lid()
  kitchen.expect_lid_stays(100, 10s, [Cat { tag: miso }, Cat { tag: bandit, distance_mm: 110 }])
  kitchen.run(4200ms, [Cat { tag: bandit }])
  kitchen.expect_lid_stays(0, 10s, [Cat { tag: bandit }])
}

test "two cats that are equally near shut each other out, even if both are allowed" {
  var kitchen = Kitchen { driver: Feeder.new([miso, tofu]) }
  kitchen.run(2s, [Cat { tag: miso }])
  expect kitchen.board.lid.position() == :open

  both: List<Cat> = [Cat { tag: miso }, Cat { tag: each(tofu, bandit) }]
  kitchen.run(5s, both)
  kitchen.expect_lid_stays(0, 10s, both)
}

test "a crumb after a meal is treated like a head, and shows in last_blocked()" {
  var kitchen = kitchen_with_open_lid()
  kitchen.board.lid.under = Obstacle { percent_open: 1 }
  moves = kitchen.moves_until(1m)
  stops = moves.filter(move => move.motion == :stopped)
  expect stops.size >= 10 and stops.all(move => move.percent_open == 100)
  expect kitchen.driver.last_blocked() is some(time) and time >= 55s
}

test "the lid backs off Bandit's head each time, and shuts once he's out" {
  var kitchen = kitchen_with_open_lid()
  kitchen.board.lid.under = Obstacle { percent_open: 40 }
  kitchen.run(30s, [Cat { tag: bandit }])
  expect 0s < kitchen.board.lid.longest_push <= 13ms
  expect kitchen.driver.last_blocked() is some(time) and kitchen.board.now - time < 5s

  kitchen.board.lid.under = none
  kitchen.run(5s, [Cat { tag: bandit }])
  kitchen.expect_lid_stays(0, 5s)
}

test "a lid that's pried open, or is open at the start, is shut" {
  var kitchen = Kitchen {}
  kitchen.run(each(0s, 1m))
  kitchen.board.lid.force_to(each(5, 100))
  kitchen.run(4500ms)
  kitchen.expect_lid_stays(0, 5s)
}

test "a lid that Bandit has forced lets go of his claw, and opens no further" {
  var kitchen = kitchen_with_claw()
  moves = kitchen.moves_until(90s, [Cat { tag: bandit }])
  expect moves.all(move => move.percent_open <= 25) and kitchen.board.lid.percent_open() <= 25
  expect moves.count(move => move.motion == :closing) >= 15
  expect 0s < kitchen.board.lid.longest_push <= 15ms
  expect kitchen.driver.last_blocked() is some(time) and time >= 85s

  kitchen.board.lid.under = none
  kitchen.run(5s, [Cat { tag: bandit }])
  expect kitchen.board.lid.position() == :shut
  expect kitchen.driver.visits().map(visit => (visit.cat, visit.found_lid_open)) == [(bandit, true)]
}

test "so does one that can't feel the claw, when each try's two seconds are up" {
  var kitchen = kitchen_with_claw(load_grams: 100)
  moves = kitchen.moves_until(90s, [Cat { tag: bandit }])
  expect moves.all(move => move.percent_open <= 25) and kitchen.board.lid.percent_open() <= 25
  expect moves.size >= 30
  for at in 1..moves.size {
    (move, next) = (moves[at - 1], moves[at])
    if move.motion == :closing {
      expect next.motion == :opening and 2s < next.time - move.time <= 2010ms
    }
  }

  kitchen.board.lid.under = none
  kitchen.run(5s, [Cat { tag: bandit }])
  expect kitchen.board.lid.position() == :shut
  expect kitchen.driver.visits().map(visit => (visit.cat, visit.found_lid_open)) == [(bandit, true)]
}

test "a forced lid opens for Miso, and then backs all the way off the same obstacle" {
  var kitchen = kitchen_with_claw()
  kitchen.run(20s, [Cat { tag: bandit }])
  kitchen.run(6s, [Cat { tag: miso }])
  kitchen.expect_lid_stays(100, 14s, [Cat { tag: miso }])
  kitchen.expect_lid_backs_fully_off(1, 76s)
}

test "a lid that wasn't forced backs all the way off what may be a head" {
  var after_meal = kitchen_with_open_lid()
  after_meal.board.lid.under = Obstacle { percent_open: 45 }
  after_meal.expect_lid_backs_fully_off(45, 7s)

  var lifted = Kitchen {}
  lifted.run(30s)
  lifted.board.lid.force_to(100)
  lifted.board.lid.under = Obstacle { percent_open: 45 }
  lifted.expect_lid_backs_fully_off(45, 33s)

  var found_ajar = Kitchen {}
  found_ajar.prop_lid(45)
  found_ajar.expect_lid_backs_fully_off(45, 5s)
}

test "a thief who follows the lid up gains a fifth at each try, and has it open on the fifth" {
  var kitchen = kitchen_with_claw(), gaps = List<Int>()
  while kitchen.board.now < 45s {
    for move in kitchen.moves_until(kitchen.board.now + 100ms, [Cat { tag: bandit }]) {
      if move.motion == :stopped {
        gaps.push(move.percent_open)
        kitchen.prop_lid(move.percent_open)
      }
    }
  }

  expect gaps == [23, 45, 67, 89, 100]
}

test "a hold keeps a lifted lid open for two minutes" {
  var kitchen = kitchen_on_hold()
  kitchen.board.lid.force_to(100)
  kitchen.expect_lid_stays_until(100, 150s)
  kitchen.expect_lid_shut_by(152s)
}

test "asking again starts the two minutes again" {
  var kitchen = kitchen_on_hold()
  kitchen.board.lid.force_to(100)
  kitchen.expect_lid_stays_until(100, 100s)
  kitchen.driver.start_hold()
  kitchen.expect_lid_stays_until(100, 220s)
  kitchen.expect_lid_shut_by(222s)
}

test "a hold can be ended early, even just after it's asked for again" {
  var kitchen = kitchen_on_hold()
  kitchen.board.lid.force_to(100)
  kitchen.expect_lid_stays_until(100, 60s)
  if each(false, true) { kitchen.driver.start_hold() }
  kitchen.driver.end_hold()
  kitchen.expect_lid_shut_by(62s)
}

test "the two minutes start at the next step, however late that is" {
  var kitchen = Kitchen {}
  kitchen.run(30s)
  kitchen.driver.start_hold()
  kitchen.board.lid.force_to(100)
  kitchen.board.wait_until(1h)
  kitchen.expect_lid_stays_until(100, 1h + 2m)
  kitchen.expect_lid_shut_by(1h + 2m + 2s)
}

test "ending a hold when there's none does nothing" {
  var ended = kitchen_with_claw(), left_alone = kitchen_with_claw()
  for seconds in 31..40 {
    ended.driver.end_hold()
    expect ended.moves_until(seconds * 1s) == left_alone.moves_until(seconds * 1s)
  }
}

test "a new driver has no hold" {
  var kitchen = kitchen_on_hold()
  kitchen.board.lid.force_to(100)
  kitchen.driver = Feeder.new([miso])
  kitchen.expect_lid_shut_by(40s)
}

test "a hold doesn't open the lid for Bandit" {
  var kitchen = kitchen_on_hold()
  kitchen.expect_lid_stays_until(0, 40s)
  kitchen.expect_lid_stays_until(0, 200s, [Cat { tag: bandit }])
  expect kitchen.driver.visits().map(visit => (visit.cat, visit.found_lid_open))
    == [(bandit, false)]
}

test "Miso opens the lid during a hold, and it stays open until that's over" {
  var kitchen = kitchen_on_hold()
  kitchen.run(1500ms, [Cat { tag: miso }])
  kitchen.expect_lid_stays_until(100, 150s)
  kitchen.expect_lid_shut_by(152s)
  expect kitchen.driver.visits().map(visit => (visit.cat, visit.found_lid_open)) == [(miso, true)]
}

test "the end of a hold doesn't close the lid on Miso" {
  var kitchen = kitchen_on_hold()
  kitchen.board.lid.force_to(100)
  kitchen.expect_lid_stays_until(100, 140s)
  kitchen.expect_lid_stays_until(100, 200s, [Cat { tag: miso }])
  kitchen.expect_lid_shut_by(205s)
}

test "a lid that's lifted during a hold isn't forced" {
  var kitchen = kitchen_on_hold()
  kitchen.prop_lid(45)
  kitchen.expect_lid_stays_until(45, 150s)
  kitchen.expect_lid_backs_fully_off(45, 152s)
}

test "that goes for one that no step senses until the hold is over" {
  var kitchen = kitchen_on_hold()
  kitchen.prop_lid(45)
  kitchen.driver.end_hold()
  kitchen.expect_lid_backs_fully_off(45, 38s)
}

test "a lid can be forced again after a hold" {
  var kitchen = kitchen_on_hold()
  kitchen.expect_lid_stays_until(0, 151s)
  kitchen.prop_lid(1)
  moves = kitchen.moves_until(170s)
  expect moves.size >= 15 and moves.all(move => move.percent_open <= 25)
}

test "a restart in the middle of a meal doesn't close the lid on Miso" {
  var kitchen = kitchen_with_open_lid()
  kitchen.driver = Feeder.new([miso])
  kitchen.expect_lid_stays(100, 10s, [Cat { tag: miso }])
}

test "nor does a program that stalls for an hour, even during a read" {
  var kitchen = kitchen_with_open_lid()
  kitchen.run(each(10ms, 100ms), [Cat { tag: miso }])
  kitchen.board.wait_until(1h)
  kitchen.expect_lid_stays(100, 10s, [Cat { tag: miso }])
}

// The board panics if it's tuned or probed during a read.
test "a restart in the middle of a read leaves the antenna alone until that's over" {
  var kitchen = kitchen_with_open_lid()
  kitchen.run(10ms, [Cat { tag: miso }])
  kitchen.driver = Feeder.new([miso, tofu])
  kitchen.expect_lid_stays(100, 10s, [Cat { tag: tofu }])
}

test "a restart while the lid is closing doesn't leave it pressing on a cat" {
  var kitchen = kitchen_with_open_lid()
  kitchen.board.lid.under = Obstacle { percent_open: 40 }
  kitchen.run(3100ms)
  expect kitchen.board.lid.motion == :closing

  kitchen.driver = Feeder.new([miso])
  kitchen.run(10s)
  expect kitchen.board.lid.longest_pinch <= 13ms
}

test "the owner sees who came, when, whether the lid was open, and for how long they ate" {
  var kitchen = Kitchen {}
  kitchen.run(10s)
  kitchen.run(20s, [Cat { tag: bandit }])
  kitchen.run(30s)
  kitchen.run(20s, [Cat { tag: miso }])
  kitchen.run(2s, [Cat { tag: bandit }])
  kitchen.run(30s)
  expect kitchen.driver.visits() == [
    Visit {
      cat: bandit,
      is_allowed: false,
      arrived: 10.25s,
      last_seen: 29.75s,
      found_lid_open: false,
      eating_time: 0s,
    },
    Visit {
      cat: miso,
      is_allowed: true,
      arrived: 60.25s,
      last_seen: 79.75s,
      found_lid_open: true,
      eating_time: 19.25s,
    },
    Visit {
      cat: bandit,
      is_allowed: false,
      arrived: 80.25s,
      last_seen: 81.75s,
      found_lid_open: true,
      eating_time: 1.5s,
    },
  ]
}

test "each of two allowed cats is fed, and is listed as allowed" {
  var kitchen = Kitchen { driver: Feeder.new([miso, tofu]) }
  for (cat, percent_open) in [(tofu, 100), (bandit, 0), (miso, 100)] {
    kitchen.run(1600ms, [Cat { tag: cat }])
    kitchen.expect_lid_stays(percent_open, 5s, [Cat { tag: cat }])
    kitchen.run(5s)
  }

  expect kitchen.driver.visits().map(visit => (visit.cat, visit.is_allowed, visit.found_lid_open))
    == [(tofu, true, true), (bandit, false, false), (miso, true, true)]
}

test "a thief at a lid that's stuck ajar is listed as finding it open" {
  var kitchen = Kitchen {}
  obstacle = Obstacle { percent_open: each(1, 50, 99) }
  kitchen.board.lid.force_to(obstacle.percent_open)
  (kitchen.board.lid.under, kitchen.board.lid.on_top) = (obstacle, obstacle)
  kitchen.run(10s, [Cat { tag: bandit }])
  expect kitchen.board.lid.position() == :ajar
  expect kitchen.driver.visits().map(visit => (visit.cat, visit.found_lid_open)) == [(bandit, true)]
}

test "a thief is still listed after the lid has met resistance" {
  var kitchen = kitchen_with_open_lid()
  kitchen.board.lid.under = Obstacle { percent_open: 40 }
  kitchen.run(5s)
  expect kitchen.driver.last_blocked() is not none

  kitchen.board.lid.under = none
  kitchen.run(5s)
  kitchen.run(2s, [Cat { tag: bandit }])
  expect kitchen.driver.visits().map(visit => (visit.cat, visit.found_lid_open))
    == [(miso, true), (bandit, false)]
}

test "a cat whose second read is collected late is listed, though the lid doesn't open" {
  var kitchen = Kitchen {}
  cat = each(miso, bandit)
  kitchen.run(510ms, [Cat { tag: cat }])
  kitchen.board.wait_until(each(4s, 1h))
  kitchen.run(1us, [Cat { tag: cat }])
  kitchen.expect_lid_stays(0, 10s)
  expect kitchen.driver.visits().map(visit => (visit.cat, visit.arrived)) == [(cat, 500ms)]
}

test "she's listed even if she has left by then" {
  var kitchen = Kitchen {}
  kitchen.run(537ms, [Cat { tag: bandit }])
  kitchen.board.cats = []
  kitchen.board.wait_until(4s)
  kitchen.run(1s)
  expect kitchen.driver.visits().map(visit => (visit.cat, visit.arrived)) == [(bandit, 500ms)]
}

test "the owner is told when visits were dropped" {
  var kitchen = Kitchen { driver: Feeder.new([miso], max_visits: 2) }
  for _ in 0..5 {
    kitchen.run(1s, [Cat { tag: bandit }])
    kitchen.run(15s)
  }

  expect kitchen.driver.visits().size == 2 and kitchen.driver.dropped_visits() == 3
}

test "by default, the latest 256 visits are kept" {
  var kitchen = Kitchen {}
  kitchen.run(250ms)
  for number in 0..257 {
    kitchen.run(500ms, [Cat { tag: Identity { number: u32(number) } }])
    kitchen.run(250ms)
  }

  expect kitchen.driver.visits().map(visit => Int(visit.cat.number))
    == List.filled_by(256, at => at + 1)
  expect kitchen.driver.dropped_visits() == 1
}

test "a long nap at the edge of the range doesn't push Miso's meal off the list" {
  set_time_limit(120s)
  var kitchen = Kitchen {}
  kitchen.run(10s)
  kitchen.run(90s, [Cat { tag: miso }])
  kitchen.run(100s)
  kitchen.run(8h, [Cat { tag: bandit, distance_mm: 158 }])
  expect kitchen.driver.visits().size == 256 and kitchen.driver.dropped_visits() > 0
  expect kitchen.driver.visits()[0].cat == miso
}

test "visits at a shut lid are dropped first, while they're at least half of the list" {
  var kitchen = Kitchen { driver: Feeder.new([miso], max_visits: 4) }, lists = List<List<Int>>()
  for number in 1..=8 {
    kitchen.run_until(number * 1m)
    kitchen.run(10s, [Cat { tag: if number == 1 or number >= 6 { miso } else { bandit } }])
    lists.push(kitchen.driver.visits().map(visit => visit.arrived / 1m))
  }

  expect lists[4..] == [[1, 3, 4, 5], [1, 4, 5, 6], [1, 5, 6, 7], [5, 6, 7, 8]]
  expect kitchen.driver.dropped_visits() == 4
}
