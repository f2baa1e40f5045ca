// The owner compares bowls.

import feeder { BowlReport, Feeder, Identity, Visit }
import ../hardware { Motion, Setting }
import ../simulator { Bowl, Cat, plastic_bowl, steel_bowl }
import ./cats { bandit, miso }
import ./fake_antenna { Levels }
import ./kitchen { Kitchen }

fn Kitchen.ask_at(edit self, time: Duration, cats: [Cat] = []) {
  @run_until(time, cats)
  @driver.check_bowl()
}

fn Kitchen.report_at(edit self, time: Duration, cats: [Cat] = []) -> BowlReport? {
  @run_until(time, cats)
  @driver.bowl_report()
}

test "a check finds the plastic bowl's peak, and an idle feeder stays idle" {
  var kitchen = Kitchen {}
  expect kitchen.moves_until(10s).is_empty() and kitchen.driver.bowl_report() is none
  kitchen.driver.check_bowl()
  antenna_time = kitchen.board.antenna_time

  expect kitchen.moves_until(13s).is_empty()
  report = try kitchen.driver.bowl_report()
  expect 10s <= report.finished <= 12s and report.best_setting == 20
  expect 898 <= report.levels[20] <= 902
  expect 851 <= report.levels[19] <= 855 and 851 <= report.levels[21] <= 855
  expect 131 <= report.levels[0] <= 135 and 60 <= report.levels[63] <= 64

  expect kitchen.moves_until(30s).is_empty() and kitchen.driver.visits().is_empty()
  expect kitchen.board.antenna_time - antenna_time < 37ms
}

test "the report stays as it was until a check of the steel bowl has finished" {
  var kitchen = Kitchen {}
  kitchen.ask_at(10s)
  plastic = try kitchen.report_at(13s)
  kitchen.run_until(15s)
  kitchen.board.bowl = steel_bowl
  expect kitchen.report_at(19s) == plastic
  kitchen.ask_at(20s)
  expect kitchen.driver.bowl_report() == plastic
  expect kitchen.report_at(20.5s) == plastic

  steel = try kitchen.report_at(23s)
  expect 20s <= steel.finished <= 22s and steel.best_setting == 43
  expect 698 <= steel.levels[43] <= 702 and 88 <= steel.levels[20] <= 92
}

test "a check measures an animal too" {
  var kitchen = Kitchen {}
  kitchen.run_until(10s)
  kitchen.ask_at(20s, [Cat { tag: none }])
  report = try kitchen.report_at(23s, [Cat { tag: none }])
  expect report.best_setting == 19 and 812 <= report.levels[19] <= 816
}

test "asking for a bowl check three times makes one check, and Miso is fed afterward" {
  var kitchen = Kitchen {}
  kitchen.board.bowl = steel_bowl
  for _ in 0..3 { kitchen.ask_at(10s) }
  antenna_time = kitchen.board.antenna_time
  report = try kitchen.report_at(13s)
  expect report.best_setting == 43
  kitchen.run_until(20s)
  expect kitchen.board.antenna_time - antenna_time < 25ms

  kitchen.run_until(22s, [Cat { tag: miso }])
  expect kitchen.board.lid.position() == :open
  kitchen.run_until(30s, [Cat { tag: miso }])
  expect kitchen.report_at(35s) == report
  expect kitchen.board.lid.position() == :shut
  expect kitchen.driver.visits().map(visit => visit.cat) == [miso]
}

test "the report has just what the board gave, and the lowest of the best settings" {
  (last_level, best_setting) = each((500, 12), (801, 63))
  var levels: Levels = [500; 64]
  (levels[12], levels[40], levels[63]) = (800, 800, last_level)

  var kitchen = Kitchen.with_levels(levels)
  kitchen.ask_at(10s)
  report = try kitchen.report_at(13s)
  expect report.levels == levels and report.best_setting == best_setting
}

test "a new driver has no report, and no check waiting or under way" {
  var kitchen = Kitchen {}
  kitchen.ask_at(10s)
  kitchen.ask_at(20s)
  kitchen.run_until(each(20s, 20.5s))
  kitchen.driver = Feeder.new([miso])
  expect kitchen.driver.bowl_report() is none
  expect kitchen.report_at(30s) is none
  kitchen.ask_at(40s)
  expect kitchen.report_at(43s)?.best_setting == 20
}

// What the cats and the owner see of the feeder at one of its steps.
data Seen { time: Duration, motion: Motion, is_reading: Bool, tuned_to: Setting }

// A cat comes for three seconds, and the driver is stepped just when it asks. The owner asks for
// a check before each step from `asks_from` on, and so again as soon as one has finished.
fn watch_visit(
  bowl: Bowl,
  cat: Identity,
  comes: Duration,
  asks_from: Duration?,
) -> (List<Seen>, List<Visit>) {
  var kitchen = Kitchen { checks_from: asks_from }, seen = List<Seen>()
  kitchen.board.bowl = bowl
  while kitchen.board.now < 20s {
    cats: List<Cat> = if comes <= kitchen.board.now < comes + 3s { [Cat { tag: cat }] } else { [] }
    step = kitchen.step(cats)
    seen.push(Seen {
      time: step.time,
      motion: step.motion,
      is_reading: step.has_started_read,
      tuned_to: step.setting,
    })

    kitchen.board.wait_until(step.wake_time)
  }

  expect (kitchen.driver.bowl_report() is none) == (asks_from is none)
  (seen, copy kitchen.driver.visits())
}

type Millis = Int where 0 <= it <= 10_000

test "checks, even one after another, change no step, read, move of the lid or visit" (
  comes_ms: Millis,
  asks_ms: Millis,
  is_steel: Bool,
  is_thief: Bool,
) {
  bowl = if is_steel { steel_bowl } else { plastic_bowl }
  cat = if is_thief { bandit } else { miso }
  (seen, visits) = watch_visit(bowl, cat, comes_ms * 1ms, asks_ms * 1ms)
  expect (seen, visits) == watch_visit(bowl, cat, comes_ms * 1ms, none)
  expect seen.any(step => step.motion == :opening) == not is_thief
}

test "a check takes under two seconds from the next step, however late that is" (
  asks_ms: Millis,
  stall_ms: Millis,
  is_miso_there: Bool,
) {
  var kitchen = Kitchen {}
  cats: List<Cat> = if is_miso_there { [Cat { tag: miso }] } else { [] }
  kitchen.ask_at(asks_ms * 1ms, cats)
  kitchen.board.wait_until(kitchen.board.now + stall_ms * 1ms)
  next_step = kitchen.board.now
  report = try kitchen.report_at(next_step + 2s, cats)
  expect next_step <= report.finished <= next_step + 2s
}

// The board panics if it's tuned or probed during a read.
test "a new driver's check waits for the last driver's read" {
  var kitchen = Kitchen {}
  kitchen.run_until(2010ms, [Cat { tag: miso }])
  kitchen.driver = Feeder.new([miso])
  kitchen.driver.check_bowl()
  expect kitchen.report_at(4010ms, [Cat { tag: miso }])?.best_setting == 19
}

test "a check that's stalled partway carries on" {
  var kitchen = Kitchen {}
  kitchen.ask_at(10s)
  expect kitchen.report_at(10.6s) is none
  kitchen.board.wait_until(1h)
  expect kitchen.report_at(1h + 400ms)?.best_setting == 20
}
