import ../tests/fake_antenna { FakeAntenna }

const home = 20

type Bench {
  check: BowlCheck = BowlCheck.new(),
  antenna: FakeAntenna = FakeAntenna { setting: home },
}

fn Bench.step(edit self, now: Duration) {
  with Antenna = edit @antenna { @check.step(now, home) }
  expect @antenna.setting == home and @antenna.reads.is_empty()
}

fn Bench.check_bowl(edit self, curve: [Level; 64]) -> BowlReport {
  @antenna.levels = curve
  @check.ask()
  for seconds in 1..=5 { @step(seconds * 1s) }
  @check.report else panic("the check didn't finish")
}

test "nothing is probed until a check is asked for, and then each setting is, once" {
  var bench = Bench {}
  bench.step(0s)
  expect bench.antenna.probes.is_empty() and bench.check.report is none

  report = bench.check_bowl([500; 64])
  bench.step(6s)
  expect bench.antenna.probes == List.filled_by(64, setting => setting)
  expect bench.check.report == report and report.finished == 5s
}

test "a report has just the levels of its own check" (earlier: [Level; 64], curve: [Level; 64]) {
  var bench = Bench {}
  _ = bench.check_bowl(earlier)
  report = bench.check_bowl(curve)
  expect report.levels == curve
  expect report.best_setting == curve.find(try curve.max())
}

test "of settings that tie, the lowest is best" {
  var bench = Bench {}, curve: [Level; 64] = [0; 64]
  expect bench.check_bowl(curve).best_setting == 0
  for setting in reverse 0..64 {
    curve[setting] = 1023
    expect bench.check_bowl(curve).best_setting == setting
  }
}

test "while a check is under way, asking does nothing and the last report stays" {
  var bench = Bench {}
  earlier = bench.check_bowl([500; 64])
  bench.antenna = FakeAntenna { levels: [700; 64], setting: home }
  for seconds in 11..=15 {
    bench.check.ask()
    expect bench.check.report == earlier
    bench.step(seconds * 1s)
  }

  bench.step(16s)
  expect bench.check.report == BowlReport { levels: [700; 64], best_setting: 0, finished: 15s }
  expect bench.antenna.probes.size == 64
}

test "a check's levels are offered for just one round, even if the next check is waiting" {
  var bench = Bench {}
  expect bench.check.status() == :idle
  report = bench.check_bowl([500; 64])
  is_asked_again = each(false, true)
  if is_asked_again { bench.check.ask() }
  expect bench.check.status() == :finished(report)
  bench.step(6s)
  expect bench.check.status() == if is_asked_again { :busy } else { :idle }
}
