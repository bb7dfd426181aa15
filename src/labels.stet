// Names as they appear in a table's cells, worked out once for each name.
import unicode
import ./buffer
import ./names { Names }
import ./cases

// Whether this text is certainly safe to print as it is, with one column for each character. That's
// so of printable ASCII, and of U+00C0 to U+02FF, which has the accented Latin letters.
pub simd fn is_plain(text: [u8]) -> Bool {
  var unusual = u8(0)
  for byte in text {
    unusual |= u8((byte < ' ') | (byte == 0x7f) | (byte == 0xc2) | (byte >= 0xcc))
  }

  unusual == 0
}

// What `unicode.format_table` shows for this text, and how many columns that takes.
pub fn cell(text: Str) -> (Text, Size) {
  if is_plain(text) { return (text, text.char_count()) }
  shown = unicode.format_table([["{text}|"]], []).trim_suffix("|\n")
  (shown, unicode.display_width(shown))
}

pub data Label { start: Size, size: Size, width: Size }

pub type Labels { labels: List<Label>, texts: List<u8> }

pub fn Labels.new(names: Names) -> Labels {
  var texts = List<u8>()
  labels = List.filled_by(names.count(), number => {
    (text, width) = cell(names.get(number))
    texts.extend(text)
    Label { start: texts.size - text.size, size: text.size, width }
  })

  texts.grow_by(buffer.margin, ' ')
  Labels { labels, texts }
}

pub inline fn Labels.get(self, number: u32) -> Label { @labels[number] }

pub inline fn Labels.prefetch(self, label: Label) {
  @texts.prefetch(label.start)
  @texts.prefetch(label.start + buffer.margin - 1)
}

// Writes a label at the start of `room`, and may put spaces in the `buffer.margin` bytes after it.
pub inline fn Labels.put(self, label: Label, edit room: [u8]) {
  if label.size > buffer.margin {
    return room[..label.size].copy_from(@texts[label.start..][..label.size])
  }

  room[..buffer.margin].copy_from(@texts[label.start..][..buffer.margin])
  room[label.size..][..buffer.margin].copy_from([u8(' '); buffer.margin])
}

// Like `put`, but changes nothing beyond the label and the first 8 bytes.
pub inline fn Labels.put_narrow(self, label: Label, edit room: [u8]) {
  if label.size >= 8 {
    return room[..label.size].copy_from(@texts[label.start..][..label.size])
  }

  past_label = u64.max_value() <<% (8 * label.size)
  room.store_le64(
    0,
    (@texts.load_le64(label.start) & ~past_label) | (cases.eight_spaces & past_label),
  )
}
