import ../driver/decoder { decode }
import ../tests/cats { bandit, miso }

// Makes 200 captures, and returns the identities that were decoded from them.
fn valid_reads(signals: [Signal]) -> List<Identity> {
  var rng = random.new(1), edges = [u16(0); max_edges], found = List<Identity>()
  for _ in 0..200 {
    count = capture(signals, edit rng, edit edges)
    if decode(edges[..count]) is some(identity) { found.push(identity) }
  }

  found
}

test "a strong signal is always read" {
  expect valid_reads([Signal { sender: miso, strength: each(2.0, 50.0) }]) == List.filled(200, miso)
}

// At a strength of 1, about one bit in a hundred is already wrong as it leaves the comparator, so
// only about half of the frames can be recovered.
test "a signal that's hardly larger than the noise is still read" {
  expect valid_reads([Signal { sender: miso, strength: 1.5 }]).size >= 190
  expect valid_reads([Signal { sender: miso, strength: 1.0 }]).size >= 80
}

test "a fading signal is read rightly or not at all" {
  found = valid_reads([Signal { sender: bandit, strength: each(0.4, 0.6, 0.8, 1.0) }])
  expect found.all(identity => identity == bandit)
}

test "noise is nobody" { expect valid_reads([]).is_empty() }

test "of two tags, the much stronger one is read" {
  signals = [Signal { sender: miso, strength: 4.0 }, Signal { sender: bandit, strength: 12.0 }]
  expect valid_reads(signals) == List.filled(200, bandit)
}

test "two tags that collide never make a third" {
  signals = [Signal { sender: miso, strength: 9.0 }, Signal { sender: bandit, strength: 9.0 }]
  expect valid_reads(signals).all(identity => identity == miso or identity == bandit)
}
