// Counts one cat's eating time against her plan.

must only panic explicitly

import ./clock { Sweep, TimeOfDay, time_until }
import ./plan { Meal, Plan }

// How much longer a cat may eat for. She's due unless it's `nothing`, and a `time` is over zero.
pub type TimeLeft = no_limit | time(Duration) | nothing

// The last of a cat's meals that was on, and her count when it was last on.
pub data LastMeal { meal: Meal, eaten: Duration }

// `next_plan` is one that was given since the last step. `eaten` goes on past the allowance, in
// case that's raised. `last_meal` is kept in case the clock is set back into it, until the plan
// changes or the clock reaches the start of any meal.
pub type Diet {
  pub readonly plan: Plan = :meals([]),
  pub readonly next_plan: Plan? = none,
  pub readonly eaten: Duration = 0s,
  pub readonly last_meal: LastMeal? = none,
}
  claim @plan.is_valid()
  claim if @next_plan is some(next) { next.is_valid() }
  claim @eaten >= 0s
  claim if @last_meal is some(last) { @plan.has_meal(last.meal) and last.eaten >= 0s }

pub fn Diet.any_time() -> Diet { Diet { plan: :any_time } }
pub fn Diet.no_meals() -> Diet { Diet {} }

pub fn Diet.set_plan(edit self, take plan: Plan) {
  proved require plan.is_valid()

  @next_plan = plan
}

// The time since the last step passed under the old plan. Only then does a new one take over, along
// with any new setting of the clock.
pub fn Diet.advance(edit self, running: Sweep, setting: Sweep) {
  claim @follows(old self, running, setting, 0s)

  _ = @follow_clock(running)
  if @next_plan.take() is some(next) {
    if not next.has_same_meals(@plan) { @last_meal = none }
    @plan = next
  }

  meal = @follow_clock(setting) else return
  if @last_meal is some(last) and last.meal.is_on(setting.to) { @eaten = last.eaten }
  @last_meal = LastMeal { meal, eaten: @eaten }
}

// Returns the meal that's on at the end of the sweep, if there is one.
fn Diet.follow_clock(edit self, sweep: Sweep) -> Meal? {
  claim @plan == old @plan and @next_plan == old @next_plan
  claim @eaten == if @plan.is_reset_by(sweep) { 0s } else { old @eaten }
  claim @last_meal == if @plan.is_started_by(sweep) { none } else { old @last_meal }
  claim (result is not none) == @plan.has_meal_on(sweep.to)
  claim if result is some(meal) { @plan.has_meal(meal) and meal.covers(sweep.to) }

  if @plan.daily_meals().any(meal => time_until(sweep.from, meal.start) <= sweep.span) {
    (@eaten, @last_meal) = (0s, none)
  }

  meal = @plan.meal_at(sweep.to)
  if meal is none { @eaten = 0s }
  meal
}

pub fn Diet.count(edit self, time: TimeOfDay, eating_time: Duration) {
  proved require eating_time >= 0s
  claim @plan == old @plan and @next_plan == old @next_plan
  claim @eaten == if @plan.has_meal_on(time) { old @eaten + eating_time } else { old @eaten }
  claim @remembers(time, old @last_meal)

  meal = @plan.meal_at(time) else return
  @eaten += eating_time
  @last_meal = LastMeal { meal, eaten: @eaten }
}

pub fn Diet.time_left(self, time: TimeOfDay) -> TimeLeft {
  claim @has_left(time, result)

  if @plan is :any_time { return :no_limit }
  meal = @plan.meal_at(time) else return :nothing
  if @eaten < meal.allowance { :time(meal.allowance - @eaten) } else { :nothing }
}

// The claims are written in these terms, which share no code or constants with the above.

// Whether this is `earlier` after a step, in which the cat was found to have eaten for
// `eating_time`.
pub spec fn Diet.follows(
  self,
  earlier: Diet,
  running: Sweep,
  setting: Sweep,
  eating_time: Duration,
) -> Bool {
  is_reset = earlier.plan.is_reset_by(running) or @plan.is_reset_by(setting)
  has_started = earlier.plan.is_started_by(running) or @plan.is_started_by(setting)
  is_same_plan = every meal: Meal { @plan.has_meal(meal) == earlier.plan.has_meal(meal) }
  last_meal = if is_same_plan and not has_started { earlier.last_meal } else { none }
  kept = if last_meal is some(last) and last.meal.covers(setting.to) {
    last.eaten
  } else if is_reset {
    0s
  } else {
    earlier.eaten
  }

  @plan == (earlier.next_plan else earlier.plan)
    and @next_plan is none
    and @eaten == if @plan.has_meal_on(setting.to) { kept + eating_time } else { 0s }
    and @remembers(setting.to, last_meal)
}

// Whether `last_meal` has the meal that's on and her count. If none is on, it has to be `earlier`.
spec fn Diet.remembers(self, time: Duration, earlier: LastMeal?) -> Bool {
  if not @plan.has_meal_on(time) { return @last_meal == earlier }
  @last_meal is some(last) and last.meal.covers(time) and last.eaten == @eaten
}

// Whether `left` is what the count leaves of the allowance of the meal that's on, if there is one.
pub spec fn Diet.has_left(self, time: Duration, left: TimeLeft) -> Bool {
  :meals(meals) = @plan else return left == :no_limit
  (@plan.has_meal_on(time) or left == :nothing) and every meal in meals {
    if meal.covers(time) {
      left == if @eaten < meal.allowance { :time(meal.allowance - @eaten) } else { :nothing }
    }
  }
}

pub spec fn Diet.is_due(self, time: Duration) -> Bool {
  :meals(meals) = @plan else return true
  any meal in meals { meal.covers(time) and @eaten < meal.allowance }
}
