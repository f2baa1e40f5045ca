import ../simulator { Board, Cat, steel_bowl }
import ../tests/cats { miso }

type Bench { reader: Reader = Reader.new(), board: Board = Board.new() }

// Runs the reader for a while, and returns its reads.
fn Bench.run(edit self, span: Duration, must_read: Bool = false) -> List<Read> {
  end = @board.now + span
  var reads = List<Read>()
  while @reader.wake_time() < end {
    @board.wait_until(@reader.wake_time())
    now = @board.now
    finished = with Antenna = edit @board { @reader.step(now, must_read, :idle) }
    if finished is some(read) { reads.push(read) }
  }

  @board.wait_until(end)
  reads
}

fn settled_bench() -> Bench {
  var bench = Bench {}
  _ = bench.run(5s)
  bench
}

test "start-up is followed by an empty round, eight reads, and then one every thirty seconds" {
  var bench = Bench {}
  expect bench.run(63s).map(read => read.at)
    == [0.25s, 0.5s, 0.75s, 1s, 1.25s, 1.5s, 1.75s, 2s, 32s, 62s]
}

test "an empty room costs three probes in two rounds, and two reads a minute" {
  var bench = settled_bench()
  before = bench.board.antenna_time
  expect bench.run(10m).size == 20
  expect bench.board.antenna_time - before < 10m / 400
}

test "a cat that walks up is read in the next round" {
  var bench = settled_bench()
  bench.board.cats = [Cat { tag: miso }]
  expect bench.run(round_time) == [Read { at: 5s, cat: miso }]
}

test "an animal too far off to read is noticed, both as it comes and as it goes" {
  var bench = settled_bench()
  bench.board.cats = [Cat { tag: miso, distance_mm: 200 }]
  expect bench.run(5s).size == 8
  bench.board.cats = []
  expect bench.run(5s).size == 8
}

test "a cat that creeps up is read as soon as she's in range" {
  var bench = settled_bench(), reads = List<Read>()
  for distance_mm in reverse 120..400 {
    bench.board.cats = [Cat { tag: miso, distance_mm }]
    reads += bench.run(80ms)
  }

  expect reads.any(read => read.cat == miso)
}

test "a steel bowl is tuned out, and then the antenna rests again" {
  var bench = settled_bench()
  bench.board.bowl = steel_bowl
  expect bench.run(20s).size == reads_after_movement
  expect bench.board.setting == steel_bowl.best_setting
}

test "a new driver's first read is in tune, wherever the last one left the antenna" {
  var bench = settled_bench()
  (bench.reader, bench.board.cats) = (Reader.new(), [Cat { tag: miso }])
  expect bench.run(2 * round_time).map(read => read.cat) == [some(miso)]
}

test "a cat that sleeps by the feeder is only read every two seconds" {
  var bench = settled_bench()
  bench.board.cats = [Cat { tag: miso }]
  _ = bench.run(10s)
  expect bench.run(1m).map(read => read.cat) == List.filled(30, some(miso))
}

test "the reads every two seconds end ten seconds after a tag was last heard" {
  var bench = settled_bench()
  bench.board.cats = [Cat { tag: miso }]
  expect bench.run(4s).last() == Read { at: 8.75s, cat: miso }

  // The probes see no change, since only her tag goes quiet.
  bench.board.cats = [Cat { tag: none }]
  expect bench.run(1m).map(read => read.at) == [10.75s, 12.75s, 14.75s, 16.75s, 18.75s, 48.75s]
}

test "reading in every round keeps the antenna off for over four fifths of the time" {
  var bench = Bench {}
  expect bench.run(round_time + 1m, must_read: true).size == 240
  expect bench.board.antenna_time < 1m / 5
}

// The board panics at any tuning during a read, and at a read that's cut short.
test "steps that come early or late spoil no read, and keep the antenna mostly off" (
  steps: List<(u8, Bool)>,
) {
  var reader = Reader.new(), board = Board.new()
  for (pause_ms, must_read) in steps {
    board.wait_until(board.now + Duration.from_ms(pause_ms))
    now = board.now
    _ = with Antenna = edit board { reader.step(now, must_read, :idle) }
    expect board.antenna_time * 5 <= now + round_time
  }
}
