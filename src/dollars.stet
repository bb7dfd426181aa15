// Writes amounts such as 1,234.50, right-aligned among spaces.
import cpu/simd512

// A million dollars.
pub const least_large = 100_000_000

fn word(text: Str) -> u32 { text.pad_start(4).bytes.load_le32(0) }

const fractions: List<u32> = List.filled_by(100, cents => word(".{cents.zero_pad(2)}"))
const first_groups: List<u32> = List.filled_by(1000, group => word("{group}"))
const later_groups: List<u32> = List.filled_by(1000, group => word(",{group.zero_pad(3)}"))
const last_groups: List<u32> = first_groups + later_groups

const thousands_groups: List<u32> =
  List.filled_by(1000, group => word(if group == 0 { "" } else { "{group}" }))

// Writes an amount that ends at `end`. It may put spaces in the 7 bytes before the amount.
// A sum of many quotes can be too large for 64 bits.
pub inline fn put(edit line: [u8], end: Int, cents: i128) {
  if cents >= least_large { return put_large(edit line, end, cents) }

  // There's no branch on the amount's length, which can't be predicted.
  small = u32(cents)
  whole = small / 100
  edit room = line[end - 11..end]
  room.store_le32(7, fractions[small % 100])
  room.store_le32(4, last_groups[min(whole, whole % 1000 + 1000)])
  room.store_le32(0, thousands_groups[whole / 1000])
}

fn put_large(edit line: [u8], end: Int, cents: i128) {
  require cents >= 0

  var rest = Int(cents / 100), at = end - 7
  line.store_le32(end - 4, fractions[Int(cents % 100)])
  while rest >= 1000 {
    line.store_le32(at, later_groups[rest % 1000])
    rest /= 1000
    at -= 4
  }

  line.store_le32(at, first_groups[rest])
}

pub inline fn width(cents: i128) -> Int {
  small = u32.of(cents) else return any_width(cents)
  step = width_steps[small.bit_width()]
  if small < step.at { step.below } else { step.above }
}

fn any_width(cents: i128) -> Int {
  later_digits = max(Int(cents / 100), 1).ilog10()
  later_digits + later_digits / 3 + "0.00".size
}

// Among amounts that have the same number of bits, the width changes at most once.
data WidthStep { at: Int, below: u8, above: u8 }

const width_steps: List<WidthStep> = List.filled_by(33, bits => {
  at = 10.pow(Int(1 << bits).ilog10())
  WidthStep { at, below: u8(any_width(at - 1)), above: u8(any_width(at)) }
})

// The texts of many amounts, each right-aligned in 10 bytes. Those of large amounts mean nothing.
pub type Texts { pub readonly amounts: ProofOnly<List<Int>>, heads: List<u16>, tails: List<u64> }

const lanes = 32

pub simd fn Texts.of(amounts: [Int]) -> Texts {
  claim result.amounts == amounts

  simd512.enable()
  var texts = Texts { amounts: proof_only(amounts), heads: [], tails: [] }
  texts.heads.reserve_exact(amounts.size + lanes)
  texts.tails.reserve_exact(amounts.size + lanes)
  for block in 0..amounts.size / lanes { texts.add(amounts.chunk(block, lanes)) }

  var last = [0; lanes]
  last[..amounts.size % lanes].copy_from(amounts.last_items(amounts.size % lanes))
  texts.add(last)
  texts
}

// The text "ab" "c," "de" "f." "gh" is worked out as five pairs of bytes.
inline fn Texts.add(edit self, amounts: [Int]) {
  var abcd = [u16(0); lanes], efgh = [u16(0); lanes]
  for k in 0..lanes {
    cents = u32.wrap(amounts[k])
    abcd[k] = u16.wrap(cents / 10_000)
    efgh[k] = u16.wrap(cents)
  }

  var pairs = [[u16(0); lanes]; 5]
  for k in 0..lanes {
    (high, low) = (abcd[k], efgh[k] -% abcd[k] *% 10_000)
    (cd, ef) = (two_digits(high % 100), two_digits(low / 100))

    // Each byte starts as a space, to which 0x10 adds a 0 and 0x0c a comma.
    pairs[0][k] =
      two_digits(high / 100) | 0x2020 | bits_if(high >= 1000, 0x10) | bits_if(high >= 100, 0x1000)
    pairs[1][k] = (cd & 0xff) | 0x2020 | bits_if(high >= 10, 0x0c10)
    pairs[2][k] =
      (cd >> 8) | (ef <<% 8) | 0x2020 | bits_if(high >= 1, 0x1010) | bits_if(low >= 1000, 0x1000)
    pairs[3][k] = (ef >> 8) | 0x2e30
    pairs[4][k] = two_digits(low % 100) | 0x3030
  }

  var tails = [u64(0); lanes]
  for k in 0..lanes {
    tails[k] = u64(pairs[1][k])
      | (u64(pairs[2][k]) << 16)
      | (u64(pairs[3][k]) << 32)
      | (u64(pairs[4][k]) << 48)
  }

  @heads.extend(pairs[0])
  @tails.extend(tails)
}

inline fn bits_if(is_set: Bool, bits: u16) -> u16 {
  if is_set { bits } else { 0 }
}

// The digits of a number below 100, with the first in the low byte.
inline fn two_digits(number: u16) -> u16 {
  tens = (number *% 103) >> 10
  tens | ((number -% tens *% 10) <<% 8)
}

// Like `put`, for the amounts from `first` on. Each ends at `end` past its origin.
pub inline fn Texts.put_column(self, first: Size, origins: [Size], end: Size, edit text: [u8]) {
  proved require first + origins.size <= @amounts.size
  proved require every cents in @amounts[first..first + origins.size] { cents < least_large }

  (heads, tails) = (@heads[first..][..origins.size], @tails[first..][..origins.size])
  edit column = text[end - 10..]
  for at, origin in origins {
    edit room = column[origin..origin + 10]
    room.store_le16(0, heads[at])
    room.store_le64(2, tails[at])
  }
}
