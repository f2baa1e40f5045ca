// Counts one cat's eating time against her plan.

must only panic explicitly

import ./clock { Sweep, TimeOfDay, time_until }
import ./plan { Plan }

// How much longer a cat may eat for. She's due unless it's `nothing`, and a `time` is over zero.
pub type TimeLeft = no_limit | time(Duration) | nothing

// `next_plan` is one that was given since the last step. `eaten` goes on past the allowance, in
// case that's raised.
pub type Diet {
  pub readonly plan: Plan = :meals([]),
  pub readonly next_plan: Plan? = none,
  pub readonly eaten: Duration = 0s,
}
  claim @plan.is_valid()
  claim if @next_plan is some(next) { next.is_valid() }
  claim @eaten >= 0s

pub fn Diet.any_time() -> Diet { Diet { plan: :any_time } }
pub fn Diet.no_meals() -> Diet { Diet {} }

pub fn Diet.set_plan(edit self, take plan: Plan) {
  proved require plan.is_valid()

  @next_plan = plan
}

// The time since the last step passed under the old plan. Only then does a new one take over, along
// with any new setting of the clock.
pub fn Diet.advance(edit self, running: Sweep, setting: Sweep) {
  claim @follows(old self, running, setting, 0s)

  @follow_clock(running)
  if @next_plan.take() is some(next) { @plan = next }
  @follow_clock(setting)
}

fn Diet.follow_clock(edit self, sweep: Sweep) {
  claim identical(self, Diet { ..old self, eaten: @eaten })
  claim @eaten == if @plan.is_reset_by(sweep) { 0s } else { old @eaten }

  has_meal_started =
    @plan.daily_meals().any(meal => time_until(sweep.from, meal.start) <= sweep.span)
  if has_meal_started or @plan.meal_at(sweep.to) is none { @eaten = 0s }
}

pub fn Diet.count(edit self, time: TimeOfDay, eating_time: Duration) {
  proved require eating_time >= 0s
  claim @plan == old @plan and @next_plan == old @next_plan
  claim @eaten == if @plan.has_meal_on(time) { old @eaten + eating_time } else { old @eaten }

  if @plan.meal_at(time) is not none { @eaten += eating_time }
}

pub fn Diet.time_left(self, time: TimeOfDay) -> TimeLeft {
  claim @has_left(time, result)

  if @plan is :any_time { return :no_limit }
  meal = @plan.meal_at(time) else return :nothing
  if @eaten < meal.allowance { :time(meal.allowance - @eaten) } else { :nothing }
}

// The claims are written in these terms, which share no code or constants with the above.

// Whether this is `earlier` after a step, in which the cat was found to have eaten for
// `eating_time`.
pub spec fn Diet.follows(
  self,
  earlier: Diet,
  running: Sweep,
  setting: Sweep,
  eating_time: Duration,
) -> Bool {
  is_reset = earlier.plan.is_reset_by(running) or @plan.is_reset_by(setting)
  kept = if is_reset { 0s } else { earlier.eaten }
  @plan == (earlier.next_plan else earlier.plan)
    and @next_plan is none
    and @eaten == if @plan.has_meal_on(setting.to) { kept + eating_time } else { 0s }
}

// Whether `left` is what the count leaves of the allowance of the meal that's on, if there is one.
pub spec fn Diet.has_left(self, time: Duration, left: TimeLeft) -> Bool {
  :meals(meals) = @plan else return left == :no_limit
  (@plan.has_meal_on(time) or left == :nothing) and every meal in meals {
    if meal.covers(time) {
      left == if @eaten < meal.allowance { :time(meal.allowance - @eaten) } else { :nothing }
    }
  }
}

pub spec fn Diet.is_due(self, time: Duration) -> Bool {
  :meals(meals) = @plan else return true
  any meal in meals { meal.covers(time) and @eaten < meal.allowance }
}
