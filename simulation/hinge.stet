// A model of the lid, its motor, and whatever gets in its way.

import ../hardware { Feedback, Motion, Position }

// The lid's place is counted in microseconds of travel from shut. The total isn't a round second,
// so that obstacles are met between the driver's steps, and not just as it looks.
const full_travel = 970_000
const free_load_grams: u16 = 40

// The current is filtered, so a high load still shows for this long after it has ended.
const load_lag = 30ms

type Place = Int where 0 <= it <= full_travel
pub type Percent = Int where 0 <= it <= 100

// Something that the lid can't pass, such as a head under it or a paw on top. A low load stands
// for a clutch that slips.
pub data Obstacle { percent_open: Percent, load_grams: u16 = 400 }

pub type Hinge {
  pub under: Obstacle? = none,
  pub on_top: Obstacle? = none,
  pub readonly motion: Motion = :stopped,

  // The longest that the motor has pushed on an obstacle without a break, in either direction,
  // and the longest in closing.
  pub readonly longest_push: Duration = 0s,
  pub readonly longest_pinch: Duration = 0s,
  place: Place = 0,
  push: Duration = 0s,
  held_load_grams: u16 = 0,
  held_for: Duration = 0s,
}

pub fn Hinge.new() -> Hinge { Hinge {} }

pub fn Hinge.percent_open(self) -> Int { (@place * 100).ceil_div(full_travel) }

// Moves the lid by hand, or by paw.
pub fn Hinge.force_to(edit self, percent_open: Percent) { @place = place_at(percent_open) }

pub fn Hinge.position(self) -> Position {
  if @place == 0 { :shut } else if @place == full_travel { :open } else { :ajar }
}

pub fn Hinge.drive(edit self, motion: Motion) {
  if motion != @motion { @push = 0s }
  @motion = motion
}

pub fn Hinge.feedback(self) -> Feedback {
  own_load: u16 = if @motion == :stopped { 0 } else { free_load_grams }
  Feedback {
    position: @position(),
    load_grams: if @held_for > 0s { @held_load_grams } else { own_load },
  }
}

pub fn Hinge.advance(edit self, span: Duration) {
  @held_for = max(@held_for - span, 0s)
  (direction, end, obstacle) = match @motion {
    :stopped => return
    :opening => (1, full_travel, @on_top)
    :closing => (-1, 0, @under)
  }

  if obstacle is some(met) {
    room = (place_at(met.percent_open) - @place) * direction
    if 0 <= room <= span.micros() {
      @place += room * direction
      @push += span - room * 1us
      @longest_push = max(@longest_push, @push)
      if @motion == :closing { @longest_pinch = max(@longest_pinch, @push) }
      (@held_load_grams, @held_for) = (met.load_grams, load_lag)
      return
    }
  }

  @push = 0s
  @place += min(span.micros(), (end - @place).abs()) * direction
}

fn place_at(percent_open: Percent) -> Place { percent_open * full_travel / 100 }
