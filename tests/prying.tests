// Something gets under the lid, or pries it open.

import ../simulator { Cat, Obstacle }
import ./cats { bandit, miso }
import ./kitchen { Kitchen, kitchen_with_claw, kitchen_with_open_lid }

test "a crumb after a meal is treated like a head, and shows in last_blocked()" {
  var kitchen = kitchen_with_open_lid()
  kitchen.board.lid.under = Obstacle { percent_open: 1 }
  moves = kitchen.moves_until(1m)
  stops = moves.filter(move => move.motion == :stopped)
  expect stops.size >= 10 and stops.all(move => move.percent_open == 100)
  expect kitchen.driver.last_blocked() is some(time) and time >= 55s
}

test "the lid backs off Bandit's head each time, and shuts once he's out" {
  var kitchen = kitchen_with_open_lid()
  kitchen.board.lid.under = Obstacle { percent_open: 40 }
  kitchen.run(30s, [Cat { tag: bandit }])
  expect 0s < kitchen.board.lid.longest_push <= 13ms
  expect kitchen.driver.last_blocked() is some(time) and kitchen.board.now - time < 5s

  kitchen.board.lid.under = none
  kitchen.run(5s, [Cat { tag: bandit }])
  kitchen.expect_lid_stays(0, 5s)
}

test "a lid that's pried open, or is open at the start, is shut" {
  var kitchen = Kitchen {}
  kitchen.run(each(0s, 1m))
  kitchen.board.lid.force_to(each(5, 100))
  kitchen.run(4500ms)
  kitchen.expect_lid_stays(0, 5s)
}

test "a lid that Bandit has forced lets go of his claw, and opens no further" {
  var kitchen = kitchen_with_claw()
  moves = kitchen.moves_until(90s, [Cat { tag: bandit }])
  expect moves.all(move => move.percent_open <= 25) and kitchen.board.lid.percent_open() <= 25
  expect moves.count(move => move.motion == :closing) >= 15
  expect 0s < kitchen.board.lid.longest_push <= 15ms
  expect kitchen.driver.last_blocked() is some(time) and time >= 85s

  kitchen.board.lid.under = none
  kitchen.run(5s, [Cat { tag: bandit }])
  expect kitchen.board.lid.position() == :shut
  expect kitchen.driver.visits().map(visit => (visit.cat, visit.found_lid_open)) == [(bandit, true)]
}

test "a forced lid that can't feel Bandit's claw lets go when each try's two seconds are up" {
  var kitchen = kitchen_with_claw(load_grams: 100)
  moves = kitchen.moves_until(90s, [Cat { tag: bandit }])
  expect moves.all(move => move.percent_open <= 25) and kitchen.board.lid.percent_open() <= 25
  expect moves.size >= 30
  for at in 1..moves.size {
    (move, next) = (moves[at - 1], moves[at])
    if move.motion == :closing {
      expect next.motion == :opening and 2s < next.time - move.time <= 2010ms
    }
  }

  kitchen.board.lid.under = none
  kitchen.run(5s, [Cat { tag: bandit }])
  expect kitchen.board.lid.position() == :shut
  expect kitchen.driver.visits().map(visit => (visit.cat, visit.found_lid_open)) == [(bandit, true)]
}

test "a forced lid opens for Miso, and then backs all the way off the same obstacle" {
  var kitchen = kitchen_with_claw()
  kitchen.run(20s, [Cat { tag: bandit }])
  kitchen.run(6s, [Cat { tag: miso }])
  kitchen.expect_lid_stays(100, 14s, [Cat { tag: miso }])
  kitchen.expect_lid_backs_fully_off(1, 76s)
}

test "a lid that wasn't forced backs all the way off what may be a head" {
  var after_meal = kitchen_with_open_lid()
  after_meal.board.lid.under = Obstacle { percent_open: 45 }
  after_meal.expect_lid_backs_fully_off(45, 7s)

  var lifted = Kitchen {}
  lifted.run(30s)
  lifted.board.lid.force_to(100)
  lifted.board.lid.under = Obstacle { percent_open: 45 }
  lifted.expect_lid_backs_fully_off(45, 33s)

  var found_ajar = Kitchen {}
  found_ajar.prop_lid(45)
  found_ajar.expect_lid_backs_fully_off(45, 5s)
}

test "a thief who follows the lid up gains a fifth at each try, and has it open on the fifth" {
  var kitchen = kitchen_with_claw(), gaps = List<Int>()
  while kitchen.board.now < 45s {
    for move in kitchen.moves_until(kitchen.board.now + 100ms, [Cat { tag: bandit }]) {
      if move.motion == :stopped {
        gaps.push(move.percent_open)
        kitchen.prop_lid(move.percent_open)
      }
    }
  }

  expect gaps == [23, 45, 67, 89, 100]
}
