// The invented tag, and what it sends.
//
// While the antenna powers it, a tag repeats one frame. It takes its clock from the 125 kHz
// carrier, and holds each level, or "chip", for 16 cycles. A frame has 128 chips:
//
//     1111 0000 0000 1111    the sync mark
//     32 bits                the identity, highest bit first
//     24 bits                a CRC of the identity
//
// Each bit is two chips, 10 for a one and 01 for a zero, so no data can look like the sync mark.

pub module

must not panic

pub const chip_micros = 128
pub const sync_chips = 16
pub const payload_bits = 56
pub const frame_chips = sync_chips + 2 * payload_bits
pub const frame_micros = frame_chips * chip_micros

const crc_polynomial: u32 = 0x5d_6dcb

// This isn't 0, so that a silent antenna doesn't read as tag 00000000.
const crc_start: u32 = 0xab_cdef

// The number that's printed on a tag, as eight hex digits.
pub data Identity { number: u32 }

Identity is Shown {
  fn text(self) -> Text { Int(@number).hex(8) }
}

// The identity and its CRC, in the low 56 bits.
pub fn Identity.payload(self) -> u64 { (u64(@number) << 24) | u64(crc(@number)) }

// Returns the identity in a payload, or none if no tag sends that payload.
pub fn Identity.from_payload(payload: u64) -> Identity? {
  claim if result is some(identity) { identity.payload() == payload }
  claim every sender: Identity {
    if sender.payload() == payload { result == sender }
  }

  identity = Identity { number: try u32.of(payload >> 24) }
  if identity.payload() == payload { identity } else { none }
}

// The levels of one frame, in the order that the tag sends them.
pub fn Identity.frame(self) -> [Bool; frame_chips] {
  payload = @payload()
  var chips = [false; frame_chips]
  for at in 0..sync_chips { chips[at] = at < 4 or at >= 12 }
  for bit in 0..payload_bits {
    is_one = ((payload >> (payload_bits - 1 - bit)) & 1) == 1
    chips[sync_chips + 2 * bit] = is_one
    chips[sync_chips + 2 * bit + 1] = not is_one
  }

  chips
}

fn crc(number: u32) -> u32 {
  claim result < 1 << 24
  claim result == remainder_from(number, 0)

  var remainder = crc_start
  for at in reverse 0..32 {
    // Each pass is one more step of the long division.
    invariant remainder == remainder_from(number, at)

    carry = ((remainder >> 23) ^ (number >> at)) & 1
    remainder = ((remainder <<% 1) ^ (carry * crc_polynomial)) & 0xff_ffff
  }

  remainder
}

// Flipping some of an identity's bits flips the same bits of its payload, whatever the identity.
// So the distance between payloads, which the tests measure around one tag, holds around them all.
pub proof fn flips_are_alike(a: u32, b: u32, flips: u32) {
  claim (Identity { number: a }.payload() ^ Identity { number: a ^ flips }.payload())
    == (Identity { number: b }.payload() ^ Identity { number: b ^ flips }.payload())

  remainders_flip_alike(a, b, flips, 0)
  joined_flip(a, flips, remainder_from(a, 0), remainder_from(a ^ flips, 0))
  joined_flip(b, flips, remainder_from(b, 0), remainder_from(b ^ flips, 0))
}

// An identity and its CRC lie side by side in a payload, so their flips do too.
proof fn joined_flip(number: u32, flips: u32, check: u32, flipped_check: u32) {
  require check < 1 << 24 and flipped_check < 1 << 24

  claim (((u64(number) << 24) | u64(check)) ^ ((u64(number ^ flips) << 24) | u64(flipped_check)))
    == ((u64(flips) << 24) | u64(check ^ flipped_check))
}

proof fn remainders_flip_alike(a: u32, b: u32, flips: u32, at: Int) {
  require 0 <= at <= 32

  claim (remainder_from(a, at) ^ remainder_from(a ^ flips, at))
    == (remainder_from(b, at) ^ remainder_from(b ^ flips, at))
  decreases 32 - at

  if at < 32 { remainders_flip_alike(a, b, flips, at + 1) }
}

// What's left after long division has taken in a number's bits, from the highest down to bit `at`.
spec fn remainder_from(number: u32, at: Int) -> u32 {
  claim result < 1 << 24
  decreases 32 - at

  if not (0 <= at < 32) { return 0xab_cdef }
  before = remainder_from(number, at + 1)
  doubled = (before <<% 1) & 0xff_ffff
  if ((before >> 23) & 1) == ((number >> at) & 1) { doubled } else { doubled ^ 0x5d_6dcb }
}
