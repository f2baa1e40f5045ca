// Counts one cat's eating time against her plan.

must only panic explicitly

import ./clock { Sweep, TimeOfDay }
import ./plan { Meal, Plan }

// How much longer a cat may eat for. She's due unless it's `nothing`, and a `time` is over zero.
pub type TimeLeft = no_limit | time(Duration) | nothing

// The last of a cat's meals that was on, which may still be on, and her count in it. The count goes
// on past the allowance, in case that's raised.
pub data LastMeal { meal: Meal, eaten: Duration }

// `next_plan` is one that was given since the last step. `last_meal` outlasts its meal, until the
// plan changes or the clock reaches the start of any meal.
pub type Diet {
  pub readonly plan: Plan = :meals([]),
  pub readonly next_plan: Plan? = none,
  pub readonly last_meal: LastMeal? = none,
}
  claim @plan.is_valid()
  claim if @next_plan is some(next) { next.is_valid() }
  claim if @last_meal is some(last) { @plan.has_meal(last.meal) and last.eaten >= 0s }

pub fn Diet.any_time() -> Diet { Diet { plan: :any_time } }
pub fn Diet.no_meals() -> Diet { Diet {} }

pub fn Diet.set_plan(edit self, take plan: Plan) {
  proved require plan.is_valid()

  @next_plan = plan
}

// The time since the last step passed under the old plan. Only then does a new one take over, along
// with any new setting of the clock.
pub fn Diet.advance(edit self, running: Sweep, setting: Sweep) {
  proved require running.is_run()
  claim @follows(old self, running, setting, 0s)

  if @plan.starts_meal_in(running) { @last_meal = none }

  // A new plan or time may put her straight into another meal, which then takes over her count.
  carried = @current_meal(running.to)?.eaten else 0s
  @take_next_plan()
  if @plan.starts_meal_in(setting) {
    @last_meal = none
    @enter_meal(setting.to, eaten: 0s)
  } else {
    @enter_meal(setting.to, eaten: carried)
  }
}

fn Diet.take_next_plan(edit self) {
  next = @next_plan.take() else return
  if not next.has_same_meals(@plan) { @last_meal = none }
  @plan = next
}

// Makes the meal that's on her last, if there is one, and starts its count at `eaten`.
fn Diet.enter_meal(edit self, time: TimeOfDay, eaten: Duration) {
  proved require eaten >= 0s

  // Her last meal keeps its count, whether the clock has stayed in it or was set back into it.
  if @current_meal(time) is not none { return }
  if @plan.meal_at(time) is some(meal) { @last_meal = LastMeal { meal, eaten } }
}

// Her last meal, if it's on.
fn Diet.current_meal(self, time: TimeOfDay) -> LastMeal? {
  if @last_meal is some(last) and last.meal.is_on(time) { last } else { none }
}

pub fn Diet.count(edit self, time: TimeOfDay, eating_time: Duration) {
  proved require eating_time >= 0s and @knows_meal_on(time)
  claim @plan == old @plan and @next_plan == old @next_plan
  claim @count_at(time)
    == if @plan.has_meal_on(time) { (old self).count_at(time) + eating_time } else { 0s }
  claim @remembers(time, old @last_meal)

  if edit @last_meal is some(last) and last.meal.is_on(time) { last.eaten += eating_time }
}

pub fn Diet.time_left(self, time: TimeOfDay) -> TimeLeft {
  proved require @knows_meal_on(time)
  claim @has_left(time, result)

  if @plan is :any_time { return :no_limit }
  LastMeal { meal, eaten } = @current_meal(time) else return :nothing
  if eaten < meal.allowance { :time(meal.allowance - eaten) } else { :nothing }
}

// The claims are written in these terms, which share no code or constants with the above.

// Her count, if the clock shows this time at the last step.
spec fn Diet.count_at(self, time: Duration) -> Duration {
  if @last_meal is some(last) and last.meal.covers(time) { last.eaten } else { 0s }
}

// Whether the meal that's on, if there is one, is her last.
pub spec fn Diet.knows_meal_on(self, time: Duration) -> Bool {
  opaque
  not @plan.has_meal_on(time) or (@last_meal is some(last) and last.meal.covers(time))
}

// Whether this is `earlier` after a step, in which the cat was found to have eaten for
// `eating_time`.
pub spec fn Diet.follows(
  self,
  earlier: Diet,
  running: Sweep,
  setting: Sweep,
  eating_time: Duration,
) -> Bool {
  is_reset = earlier.plan.is_reset_by(running) or @plan.is_reset_by(setting)
  has_started = earlier.plan.is_started_by(running) or @plan.is_started_by(setting)
  is_same_plan = every meal: Meal { @plan.has_meal(meal) == earlier.plan.has_meal(meal) }
  last_meal = if is_same_plan and not has_started { earlier.last_meal } else { none }
  kept = if last_meal is some(last) and last.meal.covers(setting.to) {
    last.eaten
  } else if is_reset {
    0s
  } else {
    earlier.count_at(running.from)
  }

  @plan == (earlier.next_plan else earlier.plan)
    and @next_plan is none
    and @count_at(setting.to) == if @plan.has_meal_on(setting.to) { kept + eating_time } else { 0s }
    and @remembers(setting.to, last_meal)
}

// Whether `last_meal` has the meal that's on. If none is on, it has to be `earlier`.
spec fn Diet.remembers(self, time: Duration, earlier: LastMeal?) -> Bool {
  if @plan.has_meal_on(time) { @knows_meal_on(time) } else { @last_meal == earlier }
}

// Whether `left` is what the count leaves of the allowance of the meal that's on, if there is one.
pub spec fn Diet.has_left(self, time: Duration, left: TimeLeft) -> Bool {
  :meals(meals) = @plan else return left == :no_limit
  (@plan.has_meal_on(time) or left == :nothing) and every meal in meals {
    if meal.covers(time) {
      eaten = @count_at(time)
      left == if eaten < meal.allowance { :time(meal.allowance - eaten) } else { :nothing }
    }
  }
}

pub spec fn Diet.is_due(self, time: Duration) -> Bool {
  :meals(meals) = @plan else return true
  any meal in meals { meal.covers(time) and @count_at(time) < meal.allowance }
}
