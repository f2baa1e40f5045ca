import ./plan { Meal }
import ../tests/cats { bandit, miso, tofu }

// Each meal has an allowance of a minute.
fn meals(spans: [(Duration, Duration)]) -> Plan {
  :meals(spans.map(((start, end)) => Meal { start, end, allowance: 1m }))
}

// It's 07:30, and Miso has just eaten for 40 s.
fn after_eating(spans: [(Duration, Duration)]) -> Schedule {
  var schedule = Schedule([tofu])
  schedule.set_plan(miso, meals(spans))
  schedule.advance(7h + 30m)
  schedule.count(miso, 40s)
  schedule
}

fn Schedule.set_clock_and_step(edit self, time: Duration) {
  @set_clock(time)
  @advance(0s)
}

test "start-up is midnight, allowed cats have any time, and others have no meals" {
  schedule = after_eating([(7h, 8h)])
  expect [miso, tofu, bandit].map(cat => schedule.time_left(cat))
    == [:time(20s), :no_limit, :nothing]
}

test "a cat is due until her count reaches her allowance" {
  var schedule = after_eating([(7h, 8h)])
  schedule.count(miso, 20s - 1us)
  expect schedule.time_left(miso) == :time(1us) and schedule.is_due(miso)
  schedule.count(miso, 1us)
  expect schedule.time_left(miso) == :nothing and not schedule.is_due(miso)
}

test "a meal that touches the last one starts a new count" {
  var schedule = after_eating([(8h, 9h), (7h, 8h)])
  schedule.advance(30m - 1us)
  expect schedule.time_left(miso) == :time(20s)
  schedule.advance(1us)
  expect schedule.time_left(miso) == :time(1m)
}

test "a meal that comes round again during a stall starts a new count" {
  var schedule = after_eating([(7h, 8h)])
  schedule.advance(each(23h + 30m, 24h, 2400h))
  expect schedule.time_left(miso) == :time(1m)
}

test "setting the clock forward by under twelve hours reaches the times between" {
  (time, left) = each(
    (7h + 30m, 20s),
    (8h - 1us, 20s),
    (8h, 1m),
    (19h + 30m - 1us, 1m),
    (19h + 30m, 20s),
    (7h + 30m - 1us, 20s),
  )

  var schedule = after_eating([(8h, 8h)])
  schedule.set_clock_and_step(time)
  expect schedule.time_left(miso) == :time(left)
}

test "setting the clock back into an earlier meal keeps the count, until a start is reached again" {
  var schedule = after_eating([(6h, 7h), (7h, 8h)])
  schedule.set_clock_and_step(each(6h, 6h + 59m))
  expect schedule.time_left(miso) == :time(20s)
  schedule.advance(1h)
  expect schedule.time_left(miso) == :time(1m)
}

test "a clock set back into the last meal restores its count if the plan is the same, in any order" {
  first = (7h, 8h)
  second = (12h, 13h)
  var schedule = after_eating([first, second])
  schedule.advance(1h)
  is_changed = each(false, true)
  if is_changed {
    schedule.set_plan(miso, each(Plan.any_time, meals([first]), meals([first, (12h, 14h)])))
    schedule.advance(1s)
  }

  schedule.set_plan(miso, meals([second, first]))
  schedule.set_clock_and_step(7h)
  expect schedule.time_left(miso) == :time(if is_changed { 1m } else { 20s })
}

test "a clock set back into a meal that ended since the last step restores its count" {
  var schedule = after_eating([(7h, 8h)])
  schedule.set_clock(7h + 59m)
  schedule.advance(1h)
  expect schedule.time_left(miso) == :time(20s)
}

test "a count isn't restored for another meal, nor once the clock has been through another" {
  var schedule = after_eating([(5h, 6h), (7h, 8h), (9h, 10h)])
  (wait, time) = each((1h, 5h + 30m), (3h, 7h + 30m), (3h, 9h + 30m))
  if each(false, true) {
    schedule.advance(wait)
  } else {
    schedule.set_clock_and_step(schedule.time + wait)
  }

  schedule.set_clock_and_step(time)
  expect schedule.time_left(miso) == :time(1m)
}

test "a new plan doesn't reset the count, even if its meal started since the last step" {
  var schedule = after_eating([(7h, 8h)])
  schedule.set_plan(miso, meals([(each(6h, 7h + 30m, 7h + 31m), 9h)]))
  schedule.advance(2m)
  expect schedule.time_left(miso) == :time(20s)
}

test "nothing is counted or kept while no meal is on" {
  var schedule = after_eating([(7h, 8h)])
  schedule.set_plan(miso, each(Plan.any_time, meals([]), meals([(9h, 10h)])))
  schedule.advance(1s)
  schedule.count(miso, 5s)
  schedule.set_plan(miso, meals([(7h, 8h)]))
  schedule.advance(1s)
  expect schedule.time_left(miso) == :time(1m)
}

test "changes wait for the next step, and then the latest of each take effect together" {
  var schedule = after_eating([(7h, 8h)])
  schedule.set_plan(miso, :any_time)
  schedule.set_clock(12h)
  schedule.set_plan(miso, meals([(5h, 6h)]))
  schedule.set_clock(5h + 30m)
  schedule.set_plan(bandit, :any_time)
  expect schedule.time_left(miso) == :time(20s) and not schedule.is_due(bandit)

  schedule.advance(10m)
  expect schedule.time == 5h + 30m
  expect schedule.time_left(miso) == :time(20s) and schedule.is_due(bandit)
}

test "a refusal changes nothing, not even a change that's waiting" {
  var schedule = after_eating([(7h, 8h)])
  schedule.set_plan(miso, :any_time)
  schedule.set_clock(12h)
  before = schedule
  expect schedule.set_clock(each(-1us, 24h)) fails :outside_day(_)
  expect schedule.set_plan(each(miso, bandit), meals([(1h, 1h), (2h, 3h)])) fails :overlap(_, _)
  expect schedule == before
}

type HalfHours = Int where 0 <= it < 48
type Change = wait(HalfHours) | set_clock(HalfHours) | same_plan

test "a cat's allowance is only renewed if the clock reaches the start of her meal" (
  start: HalfHours,
  end: HalfHours,
  changes: List<Change>,
) {
  plan = meals([(start * 30m, end * 30m)])
  var schedule = Schedule([]), clock: Int = start, eaten = 0s
  schedule.set_plan(miso, plan)
  schedule.set_clock_and_step(start * 30m)
  for change in changes {
    var reached = 0
    match change {
      :wait(halves) => {
        reached = halves
        schedule.advance(halves * 30m)
      }
      :set_clock(halves) => {
        if (halves - clock).floor_mod(48) < 24 { reached = (halves - clock).floor_mod(48) }
        schedule.set_clock_and_step(halves * 30m)
      }
      :same_plan => schedule.set_plan(miso, plan)
    }

    if (start - clock - 1).floor_mod(48) < reached { eaten = 0s }
    clock = schedule.time / 30m

    // She eats for a second whenever she's let in.
    if schedule.time_left(miso) is :time(left) {
      expect left == 1m - eaten
      schedule.count(miso, 1s)
      eaten += 1s
    }
  }
}
