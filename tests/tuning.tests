// Bowls that the simulator doesn't have, on an antenna whose levels may have any shape.

import ../hardware { Level, Setting }
import ../simulator { Cat }
import ./cats { miso }
import ./fake_antenna { Levels, Noise, gentle_hill }
import ./kitchen { Kitchen }

// The levels fall by 140 for each setting away from a peak, but never under 100.
fn peaks(tops: [(Setting, Level)]) -> Levels {
  var levels: Levels = [100; 64]
  for (top, top_level) in tops {
    for setting, edit level in levels {
      level = max(Int(level), top_level - 140 * (setting - top).abs())
    }
  }

  levels
}

// Miso comes ten seconds from now, and stays for five.
fn Kitchen.expect_miso_fed_at(edit self, best_setting: Setting) {
  comes = @board.now + 10s
  var reads = @reads_until(comes)
  expect @board.lid.position() == :shut

  reads += @reads_until(comes + 2s, [Cat { tag: miso }])
  expect @board.lid.position() != :shut
  reads += @reads_until(comes + 5s, [Cat { tag: miso }])
  expect reads.all(read => read.setting == best_setting) and @driver.bowl_report() is none
}

// At 100 s, the peak was halved, and a higher one appeared.
fn kitchen_with_second_peak() -> Kitchen {
  var kitchen = Kitchen.with_levels(peaks([(20, 800)]))
  kitchen.run_until(100s)
  kitchen.change_levels(peaks([(20, 400), (43, 800)]))
  kitchen
}

test "Miso is fed at a narrow peak, whichever setting it's at" {
  top = each(0..64)
  var kitchen = Kitchen.with_levels(peaks([(top, 800)]))
  kitchen.run_until(60s)
  kitchen.expect_miso_fed_at(top)
}

test "Miso is fed at the higher of two peaks, though the antenna was tuned to the other" {
  var kitchen = kitchen_with_second_peak()
  kitchen.run_until(160s)
  kitchen.expect_miso_fed_at(43)
}

test "an idle antenna is on for under 0.3% of an hour in which a second peak appears" {
  var kitchen = kitchen_with_second_peak()
  kitchen.run_until(1h)
  expect kitchen.antenna_time() < 1h * 3 / 1000
}

test "late steps still find the peak in a minute, so long as rounds are under 900 ms apart" {
  var kitchen = Kitchen.with_levels(peaks([(20, 800)]))
  kitchen.lateness = each(100ms, 149ms, 249ms, 400ms, 600ms)
  changes = each(10s, 20s, 30s, 40s)
  kitchen.run_until(changes)
  kitchen.change_levels(peaks([(20, 400), (43, 800)]))
  kitchen.run_until(changes + 1m)
  expect kitchen.setting() == 43
}

test "a cat who came unnoticed is let in as soon as the peak is found" {
  var levels: Levels = [0; 64]
  levels[50] = 800
  var kitchen = Kitchen.with_levels(levels)
  kitchen.run_until(5s)

  // The survey gets there at 25.5 s, and a check sooner. No other read is due until 32 s.
  (checks_from, fed_by) = each<(Duration?, Duration)>((none, 26s), (10s, 12s))
  kitchen.checks_from = checks_from
  expect kitchen.reads_until(fed_by, [Cat { tag: miso }]).all(read => read.setting == 50)
  expect kitchen.board.lid.position() != :shut
}

test "the levels of an earlier bowl don't hide a lower peak of this one" {
  var kitchen = Kitchen.with_levels(peaks([(60, 1000)]))
  kitchen.run_until(64s)
  var levels: Levels = [100; 64]
  levels[9] = 600
  kitchen.change_levels(levels)
  kitchen.run_until(70s)
  expect kitchen.setting() == 9
}

test "movement earns eight reads, even if it's first seen in a round that would have read anyway" {
  var kitchen = Kitchen.with_levels(gentle_hill(800))
  var reads = kitchen.reads_until(31.9s)
  kitchen.change_levels(gentle_hill(780))
  reads += kitchen.reads_until(1m)
  expect reads.map(read => read.time).filter(time => time > 2s)
    == List.filled_by(8, at => 32s + at * 250ms)
}

// Any levels at all, so long as the best are high enough to read on. There's a second peak that may
// be as high as the first, or very nearly.
data Shape { ground: Ground, top: Setting, top_level: Readable, second: Setting, drop: u8 }
type Ground = flat(Level) | jagged(Levels) | hill(Setting)
type Readable = Int where 600 <= it <= 1023

fn Shape.levels(self) -> Levels {
  var levels = match @ground {
    :flat(level) => [level; 64]
    :jagged(jagged) => jagged
    :hill(top) => peaks([(top, 550)])
  }

  levels[@second] = @top_level - @drop
  levels[@top] = @top_level
  levels
}

type Millis = Int where 0 <= it <= 60_000

test "a minute after any change of bowl, reads are on its best setting and Miso is noticed at once" (
  earlier: Shape,
  shape: Shape,
  changes_ms: Millis,
  comes_ms: Millis,
  checks_ms: Millis?,
  holds_lid_open: Bool,
  noise: Noise,
) {
  (changes, levels) = (changes_ms * 1ms, shape.levels())
  var kitchen = Kitchen.with_levels(earlier.levels(), noise)
  kitchen.checks_from = checks_ms.map(ms => changes + ms * 1ms)
  kitchen.holds_lid_open = holds_lid_open

  kitchen.run_until(changes)
  kitchen.change_levels(levels)
  kitchen.run_until(changes + 1m)

  // Noise can mislead a comparison by twice its size, and a setting may take two to be chosen.
  comes = changes + 1m + comes_ms * 1ms
  good_enough = (try levels.max()) - 4 * noise
  expect kitchen.reads_until(comes).all(read => levels[read.setting] >= good_enough)

  kitchen.run_until(comes + 600ms, [Cat { tag: miso }])
  expect kitchen.board.lid.position() != :shut and kitchen.driver.visits().size == 1
  expect (kitchen.driver.bowl_report() is none) or checks_ms is not none
}

test "whatever the bowl, an idle antenna is on for under 0.3% of the time" (
  shape: Shape,
  noise: Noise,
) {
  var kitchen = Kitchen.with_levels(shape.levels(), noise)
  kitchen.run_until(1m)
  before = kitchen.antenna_time()
  kitchen.run_until(6m)
  expect kitchen.antenna_time() - before < 5m * 3 / 1000
}
