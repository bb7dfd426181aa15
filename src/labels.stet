// Names as they appear in a table's cells, worked out once for each name.
import masks
import printf
import unicode
import ./buffer { Buffer }
import ./names { Names }
import ./cases

// Whether this text is certainly safe to print as it is, with one column for each character. That's
// so of printable ASCII, and of U+00C0 to U+02FF, which has the accented Latin letters.
fn is_plain(text: [u8]) -> Bool { not text.any(may_not_be_plain) }

inline fn may_not_be_plain(byte: u8) -> Bool {
  (byte < ' ') | (byte == 0x7f) | (byte == 0xc2) | (byte >= 0xcc)
}

// The same for the first `size` bytes of `text`, except that it's false if they don't fit a vector.
inline fn is_short_and_plain(text: [u8], size: Size) -> Bool {
  head = text[..buffer.margin]
  masks.bitmask_x64(k => may_not_be_plain(head[k])).trailing_zeros() >= size
}

// Adds a name as it's shown outside a table.
pub simd fn put_in_sentence(known: Names, number: Int, edit out: Buffer) {
  (text, size) = known.text_and_size(number)
  if is_short_and_plain(text, size) {
    out.add_with(size, (edit room) => put_short(text, size, edit room))
  } else {
    out.add(printf.replace_control_chars(known.get(number)))
  }
}

inline fn put_short(text: [u8], size: Size, edit room: [u8]) {
  room[..buffer.margin].copy_from(text[..buffer.margin])
  room[size..][..buffer.margin].copy_from([u8(' '); buffer.margin])
}

// What `unicode.format_table` shows for this text, and how many columns that takes.
pub fn cell(text: Str) -> (Text, Size) {
  if is_plain(text) { return (text, text.char_count()) }
  shown = unicode.format_table([["{text}|"]], []).trim_suffix("|\n")
  (shown, unicode.display_width(shown))
}

pub data Label { start: Size, size: Size, width: Size }

pub type Labels { labels: List<Label>, texts: List<u8> }

pub simd fn Labels.new(known: Names) -> Labels {
  var texts = List<u8>()
  labels = List.filled_by(known.count(), number => {
    start = texts.size
    (text, size) = known.text_and_size(number)
    if is_short_and_plain(text, size) {
      texts.extend(text[..size])
      return Label { start, size, width: char_count(text, size) }
    }

    (shown, width) = cell(known.get(number))
    texts.extend(shown)
    Label { start, size: shown.size, width }
  })

  texts.grow_by(buffer.margin, ' ')
  Labels { labels, texts }
}

inline fn char_count(text: [u8], size: Size) -> Size {
  (head, end) = (text[..buffer.margin], u8(size))
  masks.bitmask_x64(k => (head[k] & 0xc0 != 0x80) & (u8(k) < end)).count_ones()
}

pub inline fn Labels.get(self, number: u32) -> Label { @labels[number] }

pub inline fn Labels.prefetch(self, label: Label) {
  @texts.prefetch(label.start)
  @texts.prefetch(label.start + buffer.margin - 1)
}

// Writes a label at the start of `room`, and may put spaces in the `buffer.margin` bytes after it.
pub inline fn Labels.put(self, label: Label, edit room: [u8]) {
  if label.size > buffer.margin {
    return room[..label.size].copy_from(@texts[label.start..][..label.size])
  }

  put_short(@texts[label.start..], label.size, edit room)
}

// Like `put`, but changes nothing beyond the label and the first 8 bytes.
pub inline fn Labels.put_narrow(self, label: Label, edit room: [u8]) {
  if label.size >= 8 {
    return room[..label.size].copy_from(@texts[label.start..][..label.size])
  }

  past_label = u64.max_value() <<% (8 * label.size)
  room.store_le64(
    0,
    (@texts.load_le64(label.start) & ~past_label) | (cases.eight_spaces & past_label),
  )
}
