// A case as it's priced, picked and printed. It holds only numbers, so it's cheap to make.
import masks
import time { Date }
import ./ledger { Place }
import ./names
import ./units { DeclaredValue, ExchangeRate, KnownStrength, Volume }
import ./vintages { VintageCode }

// `owner`, `wine`, `wine_key` and `bottles` are numbers in the stock's catalog.
pub data Case {
  place: Place,
  id: Id,
  owner: u32,
  wine: u32,
  wine_key: u32,
  vintage: VintageCode,
  bottles: u32,
  arrived: CalendarDay,
  volume: Volume,
  abv: KnownStrength?,  // This is none if the strength is unknown.
  value: DeclaredValue,
  exchange_rate: ExchangeRate,
}

// Counts 32 days to a month. The difference between two, divided by 32 and rounded down, is then
// the number of whole calendar months between the dates.
pub type CalendarDay = u32

pub fn calendar_day(date: Date) -> CalendarDay {
  u32(calendar_day_of(u64(date.year), u64(date.month), u64(date.day)))
}

pub inline fn calendar_day_of(year: u64, month: u64, day: u64) -> u64 {
  (year * 12 + month) * 32 + day
}

// An id of up to 16 bytes of plain ASCII is held here, as its difference from 16 spaces. Any other
// is a long id, and this says where its text is. An id can't begin or end with a space.
pub data Id { head: u64, tail: u64 }

pub const short_id_bytes = 16
pub const eight_spaces: u64 = 0x2020_2020_2020_2020

// The 16 bytes from position `16 - n` are a mask for the first n.
const leading_masks: List<u8> = List.filled(16, u8(255)) + List.filled(16, u8(0))

// Returns the first `size` bytes of `text` as a short id. Returns none if they can't be one as they
// stand, and so if they have quotes or spaces to remove. One more byte has to follow the 16.
pub inline fn Id.short(text: [u8], size: Int) -> Id? {
  claim if result is not none { names.is_own_spelling(text[..size]) }

  if not 1 <= size <= short_id_bytes { return none }
  bytes = text[..short_id_bytes + 1]
  suspects = masks.bitmask_x16(k => names.may_not_be_bare(bytes[k], bytes[k + 1]))
  if suspects.trailing_zeros() < size or bytes[0] == ' ' or bytes[size - 1] == ' ' { return none }
  mask = leading_masks[16 - size..][..16]
  Id {
    head: (bytes.load_le64(0) ^ eight_spaces) & mask.load_le64(0),
    tail: (bytes.load_le64(8) ^ eight_spaces) & mask.load_le64(8),
  }
}

// The text of a long id is added to `long_ids`.
pub fn Id.of(text: Str, edit long_ids: List<u8>) -> Id {
  var padded = [u8(0); short_id_bytes + 1]
  padded.first_items(text.size).copy_from(text.bytes.first_items(short_id_bytes + 1))
  Id.short(padded, text.size) else Id.long(text, edit long_ids)
}

pub fn Id.long(text: [u8], edit long_ids: List<u8>) -> Id {
  id = Id { head: u64(long_ids.size) << 8, tail: u64(text.size) }
  long_ids.extend(text)
  id
}

pub inline fn Id.is_long(self) -> Bool { @head & 0xff == 0 }

pub fn Id.long_text(self, long_ids: [u8]) -> [u8] { long_ids[Int(@head >> 8)..][..Int(@tail)] }

pub inline fn Id.short_size(self) -> Int {
  if @tail == 0 { (@head.bit_width() + 7) / 8 } else { 8 + (@tail.bit_width() + 7) / 8 }
}

pub fn Id.text(self, long_ids: [u8]) -> Text {
  if @is_long() { return @long_text(long_ids).utf8_lossy() }
  bytes = concat([(@head ^ eight_spaces).le_bytes(), (@tail ^ eight_spaces).le_bytes()])
  bytes[..@short_size()].utf8_lossy()
}
