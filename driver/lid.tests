import ../simulator { Board, Obstacle }

type Bench { lid: Lid = Lid.new(), board: Board = Board.new() }

// Makes the same demand at every step, for a while.
fn Bench.run(edit self, span: Duration, demand: Demand = :stay, is_held: Bool = false) {
  for _ in 0..span / watch_time {
    now = @board.now
    with Motor = edit @board { @lid.step(now, demand, is_held) }
    @board.wait_until(now + watch_time)
  }
}

fn Bench.rests_at(self, percent_open: Int) -> Bool {
  @board.lid.motion == :stopped and @board.lid.percent_open() == percent_open
}

fn open_bench() -> Bench {
  var bench = Bench {}
  bench.run(2s, :open)
  bench
}

// The lid was pried from shut, and reversed off a claw one step ago.
fn bench_letting_go() -> Bench {
  var bench = Bench {}
  bench.run(1s)
  bench.board.lid.force_to(1)
  bench.board.lid.under = Obstacle { percent_open: 1 }
  bench.run(2 * watch_time, :close)
  expect bench.board.lid.motion == :opening
  bench
}

test "the lid opens and closes, and its motor stops at each end" {
  var bench = open_bench()
  expect bench.rests_at(100)
  bench.run(2s, :close)
  expect bench.rests_at(0) and bench.lid.last_blocked is none
}

test "a closing lid backs all the way off an obstacle, and tries again later" {
  var bench = open_bench()
  bench.board.lid.under = Obstacle { percent_open: each(1, 50, 99, 100) }
  bench.run(2500ms, :close)
  expect bench.rests_at(100) and bench.board.lid.longest_push <= watch_time

  bench.board.lid.under = none
  bench.run(3s, :close)
  expect bench.rests_at(0)
}

test "a lid that's held back too gently to feel reverses when it's late" {
  var bench = open_bench()
  bench.board.lid.under = Obstacle { percent_open: 50, load_grams: 100 }
  bench.run(3s, :close)
  expect bench.rests_at(100)
}

test "an opening lid that's held back too gently to feel stops when it's late, and rests" {
  var bench = Bench {}
  bench.board.lid.on_top = Obstacle { percent_open: 30, load_grams: each(u16(0), 100, 150) }
  bench.run(2010ms, :open)
  expect bench.board.lid.motion == :opening and bench.lid.last_blocked is none

  bench.run(3s, :open)
  expect bench.rests_at(30) and bench.lid.last_blocked == 2010ms
  bench.run(watch_time, :open)
  expect bench.board.lid.motion == :opening
}

test "one gram over the limit is resistance, in either direction" {
  var opening = Bench {}
  opening.board.lid.on_top = Obstacle { percent_open: 30, load_grams: 151 }
  opening.run(1s, :open)
  expect opening.rests_at(30) and opening.board.lid.longest_push <= watch_time

  var closing = open_bench()
  closing.board.lid.under = Obstacle { percent_open: 30, load_grams: 151 }
  closing.run(2s, :close)
  expect closing.rests_at(100) and closing.board.lid.longest_push <= watch_time
}

test "a lid that's held from both sides runs its motor once each way, and then rests" {
  var bench = Bench {}
  obstacle = Obstacle { percent_open: 50, load_grams: 100 }
  bench.board.lid.force_to(50)
  (bench.board.lid.under, bench.board.lid.on_top) = (obstacle, obstacle)
  bench.run(4030ms, :close)
  for _ in 0..29 {
    expect bench.rests_at(50)
    bench.run(100ms, :close)
  }
}

test "a cat that comes back reopens a closing lid" {
  var bench = open_bench()
  bench.run(500ms, :close)
  bench.run(watch_time, :open)
  bench.run(1s)
  expect bench.rests_at(100)
}

test "a lid that can't open stops and tries again, but doesn't close until it's asked to" {
  var bench = Bench {}
  bench.board.lid.on_top = Obstacle { percent_open: 30 }
  bench.run(10s, :open)
  expect bench.rests_at(30) and bench.board.lid.longest_push <= release_time

  bench.board.lid.on_top = none
  (demand, percent_open) = each((Demand.open, 100), (Demand.close, 0))
  bench.run(5s, demand)
  expect bench.rests_at(percent_open)
}

test "a forced lid backs away for 200 ms, and tries again three seconds after it reversed" {
  var bench = bench_letting_go()
  bench.run(190ms, :close)
  expect bench.board.lid.motion == :opening
  bench.run(watch_time, :close)
  expect bench.rests_at(22)

  bench.run(2790ms, :close)
  expect bench.rests_at(22)
  bench.run(watch_time, :close)
  expect bench.board.lid.motion == :closing
}

test "a forced lid that's letting go opens fully for a due cat who comes within its 200 ms" {
  var bench = bench_letting_go()
  bench.run(each(0ms, 100ms, 190ms))
  bench.run(watch_time, :open)
  bench.run(1s)
  expect bench.rests_at(100)
}

test "a forced lid that's letting go stops after 200 ms, even if it's knocked shut meanwhile" {
  var bench = bench_letting_go()
  bench.board.lid.force_to(0)
  bench.run(1s)
  expect bench.rests_at(20) and not bench.lid.is_forced
}

test "a lid stops being forced once it's shut or fully open, or a due cat calls for it" {
  var bench = bench_letting_go()
  bench.run(1s)
  expect bench.lid.is_forced

  (percent_open, demand) = each((0, Demand.stay), (100, Demand.stay), (22, Demand.open))
  bench.board.lid.force_to(percent_open)
  bench.run(watch_time, demand)
  expect not bench.lid.is_forced
}

test "a closing lid goes on through a hold, and still reverses" {
  var free = open_bench()
  free.run(100ms, :close)
  free.run(1s, is_held: true)
  expect free.rests_at(0)

  var blocked = open_bench()
  blocked.board.lid.under = Obstacle { percent_open: 50 }
  blocked.run(100ms, :close)
  blocked.run(10s, :close, is_held: true)
  expect blocked.rests_at(100) and 0s < blocked.board.lid.longest_push <= watch_time
}

test "a hold doesn't let a forced lid open further, and it's only once it rests that it's not forced" {
  var bench = bench_letting_go()
  bench.run(190ms, :close, is_held: true)
  expect bench.lid.is_forced
  bench.run(10s, :close, is_held: true)
  expect bench.rests_at(22) and not bench.lid.is_forced
}

test "a lid that's stopped as it opens is jammed, until it's fully open or shut" {
  var bench = Bench {}
  bench.board.lid.on_top = Obstacle { percent_open: 30, load_grams: each(u16(100), 400) }
  bench.run(200ms, :open)
  expect not bench.lid.is_jammed
  bench.run(2s, :open)
  expect bench.lid.is_jammed

  bench.board.lid.on_top = none
  demand = each(Demand.open, Demand.close)
  while bench.board.lid.position() == :ajar {
    expect bench.lid.is_jammed
    bench.run(watch_time, demand)
  }

  bench.run(watch_time)
  expect not bench.lid.is_jammed
}

test "a lid that meets resistance as it closes isn't jammed" {
  var bench = bench_letting_go()
  bench.run(1s)
  expect bench.rests_at(22) and not bench.lid.is_jammed
}
