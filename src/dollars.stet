// Writes amounts such as 1,234.50, right-aligned among spaces.
import cpu/simd512

// A million dollars.
pub const least_large = 100_000_000

fn word(text: Str) -> u32 { text.pad_start(4).bytes.load_le32(0) }

const fractions: List<u32> = List.filled_by(100, cents => word(".{cents.zero_pad(2)}"))
const first_groups: List<u32> = List.filled_by(1000, group => word("{group}"))
const later_groups: List<u32> = List.filled_by(1000, group => word(",{group.zero_pad(3)}"))
const last_groups: List<u32> = first_groups + later_groups

const thousands_groups: List<u32> =
  List.filled_by(1000, group => word(if group == 0 { "" } else { "{group}" }))

// Writes an amount that ends at `end`. It may put spaces in the 7 bytes before the amount.
// A sum of many quotes can be too large for 64 bits.
pub inline fn put(edit line: [u8], end: Int, cents: i128) {
  if cents >= least_large { return put_large(edit line, end, cents) }

  // There's no branch on the amount's length, which can't be predicted.
  small = u32(cents)
  whole = small / 100
  edit room = line[end - 11..end]
  room.store_le32(7, fractions[small % 100])
  room.store_le32(4, last_groups[min(whole, whole % 1000 + 1000)])
  room.store_le32(0, thousands_groups[whole / 1000])
}

fn put_large(edit line: [u8], end: Int, cents: i128) {
  require cents >= 0

  var rest = Int(cents / 100), at = end - 7
  line.store_le32(end - 4, fractions[Int(cents % 100)])
  while rest >= 1000 {
    line.store_le32(at, later_groups[rest % 1000])
    rest /= 1000
    at -= 4
  }

  line.store_le32(at, first_groups[rest])
}

pub inline fn width(cents: i128) -> Int {
  whole = if Int.of(cents) is some(small) { small / 100 } else { Int(cents / 100) }
  later_digits = max(whole, 1).ilog10()
  later_digits + later_digits / 3 + "0.00".size
}

// The texts of many amounts, each right-aligned in 10 bytes. Those of large amounts mean nothing.
pub data Texts { heads: List<u16>, tails: List<u64> }

pub simd fn Texts.of(amounts: [Int]) -> Texts {
  simd512.enable()
  var heads = List.filled(amounts.size, u16(0)), tails = List.filled(amounts.size, u64(0))
  for at in 0..amounts.size {
    cents = u32.wrap(amounts[at])
    (high, low) = (four_digits(cents / 10_000), four_digits(cents % 10_000))

    // Each byte starts as a space, to which 0x10 adds a 0 and 0x0c a comma.
    first = (high & 0xffff)
      | 0x2020
      | bits_from(cents, 10_000_000, 0x10)
      | bits_from(cents, 1_000_000, 0x1000)
    middle = ((high >> 16) & 0xff)
      | ((high >> 24) <<% 16)
      | (low <<% 24)
      | 0x2020_2020
      | bits_from(cents, 100_000, 0x0c10)
      | bits_from(cents, 10_000, 0x10_0000)
      | bits_from(cents, 1000, 0x1000_0000)
    last = ((low >> 8) & 0xff) | (low & 0xffff_0000) | 0x3030_2e30
    heads[at] = u16.wrap(first)
    tails[at] = (u64(last) << 32) | middle
  }

  Texts { heads, tails }
}

inline fn bits_from(cents: u32, least: u32, bits: u32) -> u32 {
  if cents >= least { bits } else { 0 }
}

// The digits of a number below 10,000, one in each byte, with the first in the lowest.
inline fn four_digits(number: u32) -> u32 {
  hundreds = (number *% 5243) >> 19
  pairs = hundreds | ((number -% hundreds *% 100) <<% 16)
  tens = ((pairs *% 103) >> 10) & 0x000f_000f
  tens | ((pairs -% tens *% 10) <<% 8)
}

// Like `put`, for the amount at this position.
pub inline fn Texts.put(self, at: Int, edit line: [u8], end: Int) {
  edit room = line[end - 10..end]
  room.store_le16(0, @heads[at])
  room.store_le64(2, @tails[at])
}
