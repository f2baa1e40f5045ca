type Hour = Int where 0 <= it < 24

fn meal(start: Duration, end: Duration) -> Meal { Meal { start, end, allowance: 1m } }

fn refusal(take meals: List<Meal>) -> Refusal? {
  Plan.meals(meals).check() catch reason { return reason }
  none
}

// The hours in which a meal is on, found by walking round the clock.
fn hours_of(start: Hour, end: Hour) -> List<Int> {
  var hours: List<Int> = [start]
  while (start + hours.size) % 24 != end { hours.push((start + hours.size) % 24) }
  hours
}

test "a meal is on from its start until just before its end, even over midnight or all day" {
  for start in 0..24 {
    for end in 0..24 {
      for hour in 0..24 {
        is_on = hours_of(start, end).has(hour)
        expect meal(start * 1h, end * 1h).is_on(hour * 1h) == is_on
        expect meal(start * 1h, end * 1h).is_on(hour * 1h + 1h - 1us) == is_on
      }
    }
  }
}

test "meals are refused just when two of them share an hour" (spans: List<(Hour, Hour)>) {
  few = spans.first_items(3)
  hours = few.flat_map(((start, end)) => hours_of(start, end))
  meals = few.map(((start, end)) => meal(start * 1h, end * 1h))
  expect (refusal(meals) is none) == (Set.of(hours).size == hours.size)
}

test "meals may touch, but not overlap by a microsecond, nor be given twice" {
  (night, lunch) = (meal(23h, 1h), meal(12h, 13h))
  expect refusal([night, lunch, meal(1h, 12h), meal(13h, 23h)]) is none

  other = each(meal(1h - 1us, 2h), meal(22h, 23h + 1us), meal(0s, 1us), night)
  expect refusal([night, lunch, other]) == :overlap(night, other)
}

test "a time outside the day is refused, and that includes 24:00" {
  time = each(-1us, 24h, 1000h)
  expect refusal([meal(time, 1h)]) == :outside_day(time)
  expect refusal([meal(1h, time)]) == :outside_day(time)
  expect refusal([meal(0s, 24h - 1us)]) is none
}

test "an allowance of zero or less is refused" {
  empty = Meal { start: 7h, end: 8h, allowance: each(0s, -1us) }
  expect refusal([empty]) == :no_allowance(empty)
  expect refusal([Meal { ..empty, allowance: 1us }]) is none
}

test "a refusal says why in words" {
  expect "{Refusal.overlap(meal(7h, 8h), meal(7h + 59m, 9h))}"
    == "the meals at 07:00 and 07:59 overlap"
  expect "{Refusal.no_allowance(meal(18h + 5m, 19h))}"
    == "the meal at 18:05 needs an allowance of more than zero"
  expect "{Refusal.outside_day(-1s)}"
    == "a time of day has to be from 0 to under 24 hours, but one is -1s"
}
