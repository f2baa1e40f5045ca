// A day in a kitchen. Miso is on a special diet, and Bandit would like some of it.

import feeder { BowlReport, Feeder, Identity, Meal, Visit }
import ../simulator { Board, Cat, Obstacle, steel_bowl }

const miso = Identity { number: 0x0ca7_f00d }
const bandit = Identity { number: 0x0ca7_f00c }

const meals: List<Meal> = [
  Meal { start: 7h, end: 8h, allowance: 3m },
  Meal { start: 12h, end: 13h, allowance: 5m },
  Meal { start: 18h, end: 19h, allowance: 10m },
]

type Kitchen {
  board: Board = Board.new(),
  driver: Feeder = Feeder.new([]),
  bowl_reports: List<(Text, BowlReport)> = [],
}

fn Kitchen.wait_until(edit self, time: Duration) { @board.run(edit @driver, time - @board.now) }

// A cat walks up, stays for a while, and leaves.
fn Kitchen.visit(edit self, tag: Identity, stay: Duration, distance_mm: Size = 60) {
  for steps_left in reverse 1..10 {
    @board.cats = [Cat { tag, distance_mm: distance_mm + 40 * steps_left }]
    @board.run(edit @driver, 100ms)
  }

  @board.cats = [Cat { tag, distance_mm }]
  @board.run(edit @driver, stay)
  @board.cats = []
}

fn Kitchen.check_bowl(edit self, name: Str) {
  @driver.check_bowl()
  @board.run(edit @driver, 2s)
  report = @driver.bowl_report() else panic("a check takes under two seconds")
  @bowl_reports.push((name, report))
}

fn live_a_day() -> Kitchen {
  var kitchen = Kitchen {}

  // The board starts at midnight, so there's no need to set the clock.
  kitchen.driver.set_plan(miso, :meals(meals))
  kitchen.wait_until(6h + 40m)
  kitchen.visit(bandit, 45s)

  // Miso is early for breakfast. She stays past her allowance, so she gets no second helping.
  kitchen.wait_until(6h + 58m)
  kitchen.visit(miso, 6m)
  kitchen.wait_until(7h + 30m)
  kitchen.visit(miso, 1m)

  // With nobody near, the owner compares the plastic bowl with a steel one. That stays in, and
  // Bandit has a nap beside it.
  kitchen.wait_until(11h + 59m)
  kitchen.check_bowl("plastic")
  kitchen.wait_until(12h)
  kitchen.board.bowl = steel_bowl
  kitchen.check_bowl("steel")
  kitchen.wait_until(12h + 30m)
  kitchen.visit(miso, 3m)
  kitchen.wait_until(14h)
  kitchen.visit(bandit, 90m, distance_mm: 120)

  // Miso didn't use up her lunch, but that's over.
  kitchen.wait_until(16h)
  kitchen.visit(miso, 2m)

  // After supper, Bandit gets his head under the lid before it can close.
  kitchen.wait_until(18h + 15m)
  kitchen.visit(miso, 5m)
  kitchen.board.lid.under = Obstacle { percent_open: 45 }
  kitchen.visit(bandit, 6s)
  kitchen.board.lid.under = none
  kitchen.wait_until(24h)
  kitchen
}

fn time_of_day(time: Duration) -> Text {
  "{(time / 1h).zero_pad(2)}:{(time / 1m % 60).zero_pad(2)}:{(time / 1s % 60).zero_pad(2)}"
}

fn describe(visit: Visit) -> Text {
  name = if visit.cat == miso { "Miso  " } else { "Bandit" }
  eaten = "{visit.eating_time.seconds()} s"
  outcome = match (visit.is_allowed, visit.found_lid_open) {
    (true, true) => "fed for {eaten}"
    (true, false) => "allowed, but didn't find the lid open"
    (false, true) => "found the lid open for {eaten}"
    (false, false) => "kept out"
  }

  "{time_of_day(visit.arrived)} to {time_of_day(visit.last_seen)}  {name}  {visit.cat}  {outcome}"
}

fn describe_bowl(name: Str, report: BowlReport) -> Text {
  best = "level {report.levels[report.best_setting]} at setting {report.best_setting}"
  "At {time_of_day(report.finished)}, the {name} bowl's best was {best}."
}

fn main() {
  kitchen = live_a_day()
  for visit in kitchen.driver.visits() { Console.print(describe(visit)) }
  if kitchen.driver.last_blocked() is some(time) {
    Console.print("The lid last met resistance at {time_of_day(time)}.")
  }

  for (name, report) in kitchen.bowl_reports { Console.print(describe_bowl(name, report)) }

  percent_on =
    100.0 * kitchen.board.antenna_time.float_seconds() / kitchen.board.now.float_seconds()
  Console.print("The antenna was on for {percent_on.to_fixed(2)}% of the day.")
}
