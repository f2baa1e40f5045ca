// Works the lid's motor. Nothing else in the driver uses it.

must only panic explicitly

import ../hardware { Feedback, Motion, Motor, Position, max_load_grams, max_travel_time }
import ./presence { Demand }

// How often a moving lid is checked for resistance.
const watch_time = 10ms

// After resistance, the lid waits this long before it tries again.
const retry_time = 3s

// The load that reversed the lid takes a moment to fall. Stopping for it would leave the lid
// pressed on whatever it had met, so it's ignored at the start of opening, but never in closing.
const release_time = 100ms

// A forced lid only backs away for this long, which frees a thief's claw but doesn't feed him.
const letting_go_time = 200ms

// What a step has sensed. The lid `is_blocked` if it has met resistance.
data Sensed { position: Position, is_blocked: Bool }

pub type Lid {
  pub readonly motion: Motion = :stopped,
  pub readonly position: Position = :shut,
  pub readonly last_blocked: Duration? = none,

  // When the motion last changed.
  pub readonly since: Duration = 0s,

  // Until the first step, the motor may still be doing what an earlier driver told it to.
  pub readonly is_first_step: Bool = true,

  // Until it's sensed shut, a cat that an earlier driver let in may still be eating.
  pub readonly has_been_shut: Bool = false,

  // The last step left the lid shut and at rest, with no hold, so only force can have moved it.
  pub readonly was_left_shut: Bool = false,

  // Something pried the lid from shut, and no due cat has called for it since.
  pub readonly is_forced: Bool = false,

  // The lid was forced when it reversed, so it will stop early, even if it's knocked shut
  // meanwhile.
  pub readonly is_letting_go: Bool = false,

  // It met resistance while opening, and hasn't been sensed fully open or shut since.
  pub readonly is_jammed: Bool = false,
}
  claim if @is_first_step {
    @motion == :stopped and not @was_left_shut and not @is_forced
  }

  // A forced lid only opens to let go of something, and `since` is then when it reversed.
  claim if @is_forced and @motion == :opening { @is_letting_go }
  claim if @is_letting_go { @motion == :opening and @last_blocked == @since }
  claim if @was_left_shut { @motion == :stopped }

pub fn Lid.new() -> Lid {
  claim result.motion == :stopped and result.last_blocked is none and result.is_first_step
  claim not result.has_been_shut and not result.is_jammed

  Lid {}
}

// When `step` has to be called again, if the lid is moving.
pub fn Lid.wake_time(self, now: Duration) -> Duration? {
  if @motion == :stopped { none } else { now + watch_time }
}

// With `is_held`, the owner may have a hand under the lid, so it doesn't start closing.
pub fn Lid.step(edit self, now: Duration, demand: Demand, is_held: Bool) {
  // The motor is told what to do at the first step and at each change, and at no other time.
  claim before Motor.drive(_) { Motor.drive never called }
  claim if old @is_first_step or @motion != old @motion {
    Motor.drive(@motion) called
  } else {
    Motor.drive never called
  }

  claim not @is_first_step
  claim @since == if @motion == old @motion { old @since } else { now }
  claim before Motor.drive(motion) {
    match motion {
      :opening => demand == :open or (old self).is_closing_on_something(now)
      :closing => demand == :close and not is_held
      :stopped => true
    }
  }

  // That follows, but `Feeder.step` is much quicker to prove from it in this form.
  claim Motor.drive(:opening) never called
    or demand == :open
    or (old self).is_closing_on_something(now)
  claim Motor.drive(:closing) never called or (demand == :close and not is_held)

  // What it remembers is what it sensed.
  claim Motor.sense.calls.size == 1
  claim last Motor.sense returned sensed and @position == sensed.position
  claim @has_been_shut == (old @has_been_shut or @position == :shut)
  claim if (old self).has_met_resistance(now) {
    @last_blocked == now
  } else {
    @last_blocked == old @last_blocked
  }

  // It's jammed from when it meets resistance while opening, until it's sensed at either end.
  claim @is_jammed
    == (@position == :ajar and (old @is_jammed or (old self).is_opening_on_something(now)))

  // It's forced from when it leaves shut by itself, until it's at an end or a cat calls for it.
  // A lid that rests during a hold isn't forced, and nor is one that's lifted from that rest.
  claim @was_left_shut == (@position == :shut and @motion == :stopped and not is_held)
  claim if @position != :ajar or demand == :open or (is_held and @motion == :stopped) {
    not @is_forced
  } else {
    @is_forced == (old @is_forced or old @was_left_shut)
  }

  // Only a lid that's forced as it reverses is cut short, and a due cat overrules that.
  claim @is_letting_go
    == (@motion == :opening
      and demand != :open
      and if old @motion == :closing { @is_forced } else { old @is_letting_go })

  // A moving lid goes on to the end and stops there, unless it meets resistance, a cat is back, or
  // it has had its 200 ms to let go.
  claim if old @motion == :closing {
    if (old self).is_closing_on_something(now) or demand == :open {
      @motion == :opening
    } else {
      @motion == if @position == :shut { :stopped } else { :closing }
    }
  }

  claim if old @motion == :opening {
    has_let_go = old @is_letting_go and demand != :open and now - old @since >= 200ms
    if (old self).is_opening_on_something(now) or @position == :open or has_let_go {
      @motion == :stopped
    } else {
      @motion == :opening
    }
  }

  // Unless it was blocked just now, a resting lid does what it's asked, if it isn't there already.
  // A hold only keeps it from closing.
  claim if old @motion == :stopped {
    is_pausing = old @last_blocked is some(time) and now - time < 3s
    (@motion == :opening) == (not is_pausing and demand == :open and @position != :open)
      and (@motion == :closing)
        == (not is_pausing and not is_held and demand == :close and @position != :shut)
  }

  // Whatever the sensors say, the motor isn't left running one way for over two seconds.
  claim if @motion != :stopped { now - @since <= 2s }

  // Nothing in the lid changes until `remember`, so each part sees it as the last step left it.
  sensed = @sense(now)
  motion = @choose_motion(now, sensed, demand, is_held)
  if @is_first_step or motion != @motion { Motor.drive(motion) }
  @remember(now, sensed, motion, demand, is_held)
}

// A lid that's late has met something too, even if a slipping clutch keeps the load low.
fn Lid.sense(self, now: Duration) -> Sensed {
  Feedback { position, load_grams } = Motor.sense()
  is_straining = load_grams > max_load_grams or now - @since > max_travel_time
  is_blocked = match @motion {
    :stopped => false
    :opening => is_straining and position != :open and now - @since >= release_time
    :closing => is_straining and position != :shut
  }

  Sensed { position, is_blocked }
}

fn Lid.choose_motion(self, now: Duration, sensed: Sensed, demand: Demand, is_held: Bool) -> Motion {
  match @motion {
    :closing if sensed.is_blocked or demand == :open => :opening
    :closing => if sensed.position == :shut { :stopped } else { :closing }

    // Reversing here could close the lid on the cat that it's opening for.
    :opening if sensed.is_blocked or sensed.position == :open => :stopped
    :opening => if @has_let_go(now, demand) { :stopped } else { :opening }
    :stopped if @last_blocked is some(time) and now - time < retry_time => :stopped
    :stopped => match demand {
      :open if sensed.position != :open => :opening
      :close if sensed.position != :shut and not is_held => :closing
      else => :stopped
    }
  }
}

// A due cat overrules letting go, so that the lid opens fully for her.
fn Lid.has_let_go(self, now: Duration, demand: Demand) -> Bool {
  @is_letting_go and demand != :open and now - @since >= letting_go_time
}

// Each field is set once, and the new flags are all worked out before any field changes.
fn Lid.remember(
  edit self,
  now: Duration,
  sensed: Sensed,
  motion: Motion,
  demand: Demand,
  is_held: Bool,
) {
  proved require motion == @choose_motion(now, sensed, demand, is_held)

  Sensed { position, is_blocked } = sensed

  // Only a lid that's ajar can be jammed or forced. If it rests during a hold, whatever has moved
  // it may be the owner's hand.
  is_jammed = position == :ajar and (@is_jammed or (is_blocked and @motion == :opening))
  is_forced = position == :ajar
    and (@is_forced or @was_left_shut)
    and demand != :open
    and not (is_held and motion == :stopped)

  // Whether to let go is settled as the lid reverses, and only a due cat changes that afterward.
  is_letting_go = motion == :opening
    and if @motion == :closing { is_forced } else { @is_letting_go and demand != :open }

  (@position, @is_jammed, @is_forced, @is_letting_go) =
    (position, is_jammed, is_forced, is_letting_go)
  @was_left_shut = position == :shut and motion == :stopped and not is_held
  @is_first_step = false
  if position == :shut { @has_been_shut = true }
  if is_blocked { @last_blocked = now }
  if motion != @motion { (@motion, @since) = (motion, now) }
}

// Whether it was last sensed open, even partly, and isn't jammed.
pub spec fn Lid.lets_cats_eat(self) -> Bool { @position != :shut and not @is_jammed }

// Whether it's at rest, and hasn't met resistance in the last three seconds.
pub spec fn Lid.is_ready(self, now: Duration) -> Bool {
  @motion == :stopped and not (@last_blocked is some(time) and now - time < 3s)
}

pub spec fn Lid.has_met_resistance(self, now: Duration) -> Bool {
  @is_closing_on_something(now) or @is_opening_on_something(now)
}

// Whether a closing lid was just sensed to be short of shut, and either loaded or late.
pub spec fn Lid.is_closing_on_something(self, now: Duration) -> Bool {
  @motion == :closing
    and last Motor.sense returned feedback
    and feedback.position != :shut
    and (feedback.load_grams > 150 or now - @since > 2s)
}

// The same, of an opening lid that has had 100 ms to pull free.
pub spec fn Lid.is_opening_on_something(self, now: Duration) -> Bool {
  @motion == :opening
    and last Motor.sense returned feedback
    and feedback.position != :open
    and ((feedback.load_grams > 150 and now - @since >= 100ms) or now - @since > 2s)
}
