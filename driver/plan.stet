// When a cat may eat, and for how long.

must only panic explicitly

import ./clock { Sweep, TimeOfDay, is_in_day, time_until }

// `start` and `end` are times since midnight, and are under 24 hours. The meal is on from its start
// until just before its end, which may be on the next day. If the two are equal, it lasts all day.
// `allowance` is how much eating time the cat may have in it.
pub data Meal { start: Duration, end: Duration, allowance: Duration }

// The meals come every day, and may be listed in any order. A cat with none is kept out.
pub type Plan = any_time | meals(List<Meal>)

// Why a plan or a setting of the clock was refused.
pub type Refusal = outside_day(Duration) | no_allowance(Meal) | overlap(Meal, Meal)

Refusal is Shown {
  fn text(self) -> Text {
    match self {
      :outside_day(time) => "a time of day has to be from 0 to under 24 hours, but one is {time}"
      :no_allowance(meal) => "the meal at {meal.start_text()} needs an allowance of more than zero"
      :overlap(first, second) =>
        "the meals at {first.start_text()} and {second.start_text()} overlap"
    }
  }
}

fn Meal.start_text(self) -> Text {
  "{(@start / 1h).zero_pad(2)}:{(@start / 1m % 60).zero_pad(2)}"
}

internal fn Meal.is_on(self, time: Duration) -> Bool {
  if @start < @end { @start <= time < @end } else { time >= @start or time < @end }
}

// Two meals that share any time both cover the start of one of them.
fn Meal.overlaps(self, other: Meal) -> Bool { @is_on(other.start) or other.is_on(@start) }

internal fn Plan.daily_meals(self) -> [Meal] {
  match self {
    :any_time => []
    :meals(meals) => meals
  }
}

internal fn Plan.meal_at(self, time: Duration) -> Meal? {
  @daily_meals().first_where(meal => meal.is_on(time))
}

internal fn Plan.starts_meal_in(self, sweep: Sweep) -> Bool {
  proved require @is_valid()
  claim result == @is_started_by(sweep)

  @daily_meals().any(meal => time_until(sweep.from, meal.start) <= sweep.span)
}

// The order that they're listed in makes no difference.
internal fn Plan.has_same_meals(self, other: Plan) -> Bool {
  claim result == every meal: Meal { @has_meal(meal) == other.has_meal(meal) }

  (ours, theirs) = (@daily_meals(), other.daily_meals())
  ours.all(meal => theirs.has(meal)) and theirs.all(meal => ours.has(meal))
}

pub fn checked_time(time: Duration) -> TimeOfDay fails Refusal {
  claim succeeds == is_in_day(time)
  claim if succeeds { result == time }

  TimeOfDay.of(time) else fail :outside_day(time)
}

internal fn Plan.check(self) fails Refusal {
  claim succeeds == @is_valid()

  meals = @daily_meals()
  for at, meal in meals {
    _ = checked_time(meal.start)
    _ = checked_time(meal.end)
    if meal.allowance <= 0s { fail :no_allowance(meal) }
    if meals[..at].first_where(other => other.overlaps(meal)) is some(earlier) {
      fail :overlap(earlier, meal)
    }
  }
}

// The claims are written in these terms, which share no code or constants with the above.

// Whether `time` is less far past the meal's start than its end is, going round the clock.
internal spec fn Meal.covers(self, time: Duration) -> Bool {
  end = if @end > @start { @end } else { @end + 24h }
  @start <= time < end or time + 24h < end
}

// Each meal is within the day and has an allowance, and none starts while another is on.
pub spec fn Plan.is_valid(self) -> Bool {
  :meals(meals) = self else return true
  every at, meal in meals {
    is_in_day(meal.start) and is_in_day(meal.end) and meal.allowance > 0s and every other in 0..at {
      not meals[other].covers(meal.start) and not meal.covers(meals[other].start)
    }
  }
}

internal spec fn Plan.has_meal(self, meal: Meal) -> Bool {
  self is :meals(meals) and meals.has(meal)
}

internal spec fn Plan.has_meal_on(self, time: Duration) -> Bool {
  self is :meals(meals) and any meal in meals { meal.covers(time) }
}

// Whether the clock has reached the start of one of the meals.
internal spec fn Plan.is_started_by(self, sweep: Sweep) -> Bool {
  self is :meals(meals) and any meal in meals { sweep.reaches(meal.start) }
}

// Whether it has done that, or has ended up where none is on.
internal spec fn Plan.is_reset_by(self, sweep: Sweep) -> Bool {
  @is_started_by(sweep) or not @has_meal_on(sweep.to)
}

// No moment of the day is in two meals, so there's never a doubt about which allowance applies.
pub proof fn one_meal_at_a_time(plan: Plan, time: Duration) {
  require plan.is_valid(), is_in_day(time)

  claim if plan is :meals(meals) {
    every at in 0..meals.size {
      every other in 0..at { not (meals[at].covers(time) and meals[other].covers(time)) }
    }
  }
}
