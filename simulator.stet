// A feeder to run the driver on, with its own clock. It panics if the driver breaks one of the
// hardware's rules.

pub module

import random
import ./feeder { Feeder }
import ./hardware {
  Antenna, Feedback, Level, Motion, Motor, Setting, max_edges, probe_time, read_time,
}
import ./simulation/hinge
import ./simulation/receiver { Signal }
import ./tag { Identity }

pub type Percent = hinge.Percent

pub type Hinge = hinge.Hinge
pub type Obstacle = hinge.Obstacle

// How many settings away from the top the antenna's power has halved.
const resonance_width = 3.0
const antenna_radius_mm = 100.0

// A body right at the antenna absorbs this share of its voltage, and detunes it by a setting or so.
const body_absorption = 0.15
const body_detuning = 1.5

// The signal of a tag right at a tuned antenna, in units of the receiver's noise.
const closest_strength = 60.0

// Metal moves the resonance, and flattens it. The level leaves room for the converter's noise.
pub data Bowl { best_setting: Setting, best_level: Level } where 2 <= best_level <= 1021

pub const plastic_bowl: Bowl = Bowl { best_setting: 20, best_level: 900 }
pub const steel_bowl: Bowl = Bowl { best_setting: 43, best_level: 700 }

// A cat eats at about 60 mm from the antenna. Her tag fades out between 130 and 170 mm.
pub data Cat { tag: Identity?, distance_mm: Size = 60 }

// A read that hasn't been collected yet. It hears the tags as they were when it began, and is lost
// at the next use of the antenna.
type Capture { ends: Duration, signals: List<Signal> }

pub type Board {
  pub bowl: Bowl = plastic_bowl,
  pub cats: List<Cat> = [],
  pub lid: Hinge = Hinge.new(),
  pub readonly now: Duration = 0s,
  pub readonly setting: Setting = 0,

  // How long the field has been on, in all.
  pub readonly antenna_time: Duration = 0s,
  capture: Capture? = none,
  rng: random.Rng,
}

// The same seed gives the same noise.
pub fn Board.new(seed: Int = 0) -> Board { Board { rng: random.new(seed) } }

// Lets time pass. A time that has already passed changes nothing.
pub fn Board.wait_until(edit self, time: Duration) {
  if time <= @now { return }
  @lid.advance(time - @now)
  @now = time
}

// Runs the driver on this board for a while.
pub fn Board.run(edit self, edit feeder: Feeder, span: Duration) {
  end = @now + span
  while @now < end {
    now = @now
    wake_time = with Antenna, Motor = edit self { feeder.step(now) }
    @wait_until(min(wake_time, end))
  }
}

pub Board is Motor {
  fn drive(edit self, motion: Motion) { @lid.drive(motion) }
  fn sense(self) -> Feedback { @lid.feedback() }
}

pub Board is Antenna {
  fn tune(edit self, setting: Setting) {
    if @is_reading() { panic("the antenna was tuned during a read") }
    @capture = none
    @setting = setting
  }

  fn probe(edit self) -> Level {
    if @is_reading() { panic("the antenna was probed during a read") }
    @capture = none
    @antenna_time += probe_time
    @wait_until(@now + probe_time)
    level = @gain() * F64(@bowl.best_level) * (1.0 - body_absorption * @bodies())
    (level + F64(@rng.between(-2, 2))).to_int_clamped(0, 1023)
  }

  fn start_read(edit self) {
    if @is_reading() { panic("a read was started during a read") }
    @capture = Capture { ends: @now + read_time, signals: @signals() }
    @antenna_time += read_time
  }

  fn finish_read(edit self, edit edges: [u16; max_edges]) -> Size {
    capture = @capture.take() else panic("there was no read to collect")
    if @now < capture.ends { panic("a read was cut short") }
    receiver.capture(capture.signals, edit @rng, edit edges)
  }
}

fn Board.is_reading(self) -> Bool { @capture is some(capture) and @now < capture.ends }

fn Board.signals(self) -> List<Signal> {
  // The loss counts twice: once for the power going out, and once for the signal coming back.
  efficiency = @gain() * F64(@bowl.best_level) / 1023.0
  @cats.filter_map(cat => {
    Signal {
      sender: try cat.tag,
      strength: closest_strength * (efficiency * coupling(cat)).powi(2),
    }
  })
}

// How much of the field reaches a cat, from 0 to 1.
fn coupling(cat: Cat) -> F64 {
  (F64(cat.distance_mm) / antenna_radius_mm).hypot(1.0).powi(-3)
}

fn Board.bodies(self) -> F64 {
  var total = 0.0
  for cat in @cats { total += coupling(cat) }
  total
}

// How well the antenna is tuned, from 0 to 1.
fn Board.gain(self) -> F64 {
  detuning = F64(@setting - @bowl.best_setting) + body_detuning * @bodies()
  1.0 / (detuning / resonance_width).hypot(1.0)
}
