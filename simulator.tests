import ./driver/decoder
import ./driver/tuner
import ./tests/cats { miso }

// Makes 20 reads, and returns how many of them found Miso.
fn Board.count_reads(edit self) -> Int {
  var found = 0, edges = [u16(0); max_edges]
  for _ in 0..20 {
    @start_read()
    @wait_until(@now + read_time)
    count = @finish_read(edit edges)
    if decoder.decode(edges[..count]) == miso { found += 1 }
  }

  found
}

fn Board.retune(edit self) {
  start = @setting
  _ = with Antenna = edit self {
    tuner.retune(tuner.Measurement { setting: start, level: tuner.measure(start) }, start)
  }
}

test "a steel bowl silences the tag until the antenna is retuned" {
  var board = Board()
  board.cats = [Cat { tag: miso }]
  board.retune()
  expect board.count_reads() == 20

  board.bowl = steel_bowl
  expect board.count_reads() == 0
  board.retune()
  expect board.count_reads() == 20
}

test "a tag fades out with distance" {
  var board = Board()
  (distance_mm, expected) = each((130, 20), (200, 0))
  board.cats = [Cat { tag: miso, distance_mm }]
  board.retune()
  expect board.count_reads() == expected
}

test "a read hears what was there while the field was on, however late it's collected" (
  during: Identity?,
  afterward: Identity?,
  later_bowl: Bowl,
  delay_ms: u16,
) {
  var board = Board(), edges = [u16(0); max_edges]
  board.cats = [Cat { tag: during }]
  board.retune()
  board.start_read()
  board.wait_until(board.now + read_time)

  (board.cats, board.bowl) = ([Cat { tag: afterward }], later_bowl)
  board.wait_until(board.now + Duration.from_ms(delay_ms))
  count = board.finish_read(edit edges)
  expect decoder.decode(edges[..count]) == during
}

test "an animal lowers a probe's level before its tag could be read" {
  var board = Board()
  board.retune()
  empty = board.probe()
  board.cats = [Cat { tag: none, distance_mm: 180 }]
  expect board.probe() < empty - 10
}

test "the board counts the time that the field is on" {
  var board = Board()
  _ = board.probe()
  _ = board.count_reads()
  expect board.antenna_time == probe_time + 20 * read_time
}
