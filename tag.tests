import ./tests/cats { miso }

expect "{miso}" == "0ca7f00d"

// These CRCs were worked out separately, by long division.
expect miso.payload() == 0x0ca7f00d_9e8cc7
expect Identity { number: 0 }.payload() == 0x13f29d

test "a line that's stuck low or high isn't a tag" {
  expect Identity.from_payload(0) is none
  expect Identity.from_payload((1 << payload_bits) - 1) is none
}

test "a frame is the sync mark and then two chips for each bit" {
  chips = miso.frame()[..32].map(is_high => if is_high { "1" } else { "0" }).join("")
  expect chips == "1111000000001111" + "01010101" + "10100101"
}

// Tries every way to flip up to `flips` more of the identity's bits below `below`, and returns the
// fewest bits by which such a tag's payload differs from Miso's.
fn nearest_payload(number: u32, below: Int, flips: Int) -> Int {
  var nearest = payload_bits
  if flips == 0 { return nearest }
  for bit in 0..below {
    other = Identity { number: number ^ (u32(1) << bit) }
    distance = (other.payload() ^ miso.payload()).count_ones()
    nearest = min(nearest, min(distance, nearest_payload(other.number, bit, flips - 1)))
  }

  nearest
}

// By `flips_are_alike`, what holds for one identity holds for all of them.
test "it takes at least six wrong bits to turn one tag into another" {
  expect nearest_payload(miso.number, 32, 5) >= 6
}
