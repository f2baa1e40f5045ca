// Counts one cat's eating time against her plan.

must only panic explicitly

import ./clock { TimeOfDay, time_until }
import ./plan { Plan }

// How much longer a cat may eat for. She's due unless it's `nothing`, and a `time` is over zero.
pub type TimeLeft = no_limit | time(Duration) | nothing

// `next_plan` is one that was given since the last step. `eaten` goes on past the allowance, in
// case that's raised.
pub type Diet {
  pub readonly plan: Plan = :meals([]),
  pub readonly next_plan: Plan? = none,
  pub readonly eaten: Duration = 0s,
}
  claim @plan.is_valid()
  claim if @next_plan is some(next) { next.is_valid() }

pub fn Diet.any_time() -> Diet { Diet { plan: :any_time } }
pub fn Diet.no_meals() -> Diet { Diet {} }

pub fn Diet.set_plan(edit self, take plan: Plan) {
  proved require plan.is_valid()

  @next_plan = plan
}

pub fn Diet.start_next_plan(edit self) {
  if @next_plan.take() is some(next) { @plan = next }
}

// The clock has gone from `from` to `to`, by way of the times in the `span` after `from`.
pub fn Diet.follow_clock(edit self, from: TimeOfDay, span: Duration, to: TimeOfDay) {
  has_meal_started = @plan.daily_meals().any(meal => time_until(from, meal.start) <= span)
  if has_meal_started or @plan.meal_at(to) is none { @eaten = 0s }
}

pub fn Diet.count(edit self, time: TimeOfDay, eating_time: Duration) {
  if @plan.meal_at(time) is not none { @eaten += eating_time }
}

pub fn Diet.time_left(self, time: TimeOfDay) -> TimeLeft {
  if @plan is :any_time { return :no_limit }
  meal = @plan.meal_at(time) else return :nothing
  if @eaten < meal.allowance { :time(meal.allowance - @eaten) } else { :nothing }
}
