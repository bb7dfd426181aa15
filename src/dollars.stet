// Writes amounts such as 1,234.50, right-aligned among spaces.

fn word(text: Str) -> u32 { text.pad_start(4).bytes.load_le32(0) }

const fractions: List<u32> = List.filled_by(100, cents => word(".{cents.zero_pad(2)}"))
const first_groups: List<u32> = List.filled_by(1000, group => word("{group}"))
const later_groups: List<u32> = List.filled_by(1000, group => word(",{group.zero_pad(3)}"))
const last_groups: List<u32> = first_groups + later_groups

const thousands_groups: List<u32> =
  List.filled_by(1000, group => word(if group == 0 { "" } else { "{group}" }))

// Writes an amount that ends at `end`. It may put spaces in the 7 bytes before the amount.
pub inline fn put(edit line: [u8], end: Int, cents: u64) {
  if cents >= 100_000_000 { return put_large(edit line, end, cents) }

  // There's no branch on the amount's length, which can't be predicted.
  (whole, thousands) = (u32(cents) / 100, u32(cents) / 100_000)
  edit room = line[end - 11..end]
  room.store_le32(7, fractions[u32(cents) % 100])
  room.store_le32(4, last_groups[min(whole, whole % 1000 + 1000)])
  room.store_le32(0, thousands_groups[thousands])
}

// A sum of many quotes can be too large for 64 bits.
pub inline fn put_sum(edit line: [u8], end: Int, cents: i128) {
  if u64.of(cents) is some(small) {
    put(edit line, end, small)
  } else {
    put_large(edit line, end, cents)
  }
}

fn put_large(edit line: [u8], end: Int, cents: i128) {
  require cents >= 0

  var rest = Int(cents / 100), at = end - 7
  line.store_le32(end - 4, fractions[Int(cents % 100)])
  while rest >= 1000 {
    line.store_le32(at, later_groups[rest % 1000])
    rest /= 1000
    at -= 4
  }

  line.store_le32(at, first_groups[rest])
}

pub inline fn width(cents: i128) -> Int {
  whole = if Int.of(cents) is some(small) { small / 100 } else { Int(cents / 100) }
  later_digits = max(whole, 1).ilog10()
  later_digits + later_digits / 3 + "0.00".size
}
