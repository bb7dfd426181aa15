// The one form in which case ids, refs, owners, wines and headings are compared and printed.
import unicode

// A case's id, a ref, an owner or a wine that has been tidied, and isn't blank.
pub type TidyName { pub readonly text: Text }

pub TidyName is Shown {
  fn text(self) -> Text { @text }
}

pub TidyName is FromText {
  misfit = "can't be blank"

  fn read(typed: Str) -> TidyName? {
    text = tidy(typed)
    if text.is_empty() { none } else { TidyName { text } }
  }
}

// Drops invisible marks, leaves one plain space between words, straightens apostrophes, and then
// composes accents.
pub fn tidy(take text: Text) -> Text {
  claim if is_surely_tidy(old text) { result == old text }

  if is_surely_tidy(text) { return text }
  var spaced = "", is_space_due = false
  spaced.reserve(text.size)
  for char in text.chars {
    if unicode.is_default_ignorable(char) { continue }
    if char.is_space() {
      is_space_due = not spaced.is_empty()
    } else {
      if is_space_due { spaced.push(' ') }
      spaced.push_char(if is_apostrophe(char) { '\'' } else { char })
      is_space_due = false
    }
  }

  unicode.nfc(spaced)
}

pub fn is_apostrophe(char: Char) -> Bool { char is '\'' | '\u{2018}' | '\u{2019}' }

// Whether this is UTF-8 that tidying wouldn't change. It's quick, and is false for some tidy text.
pub fn is_surely_tidy(text: [u8]) -> Bool {
  if text.starts_with(" ") or text.ends_with(" ") or text.contains("  ") { return false }
  if text.any(byte => byte < ' ') { return false }
  text.is_ascii() or (text.utf8() is some(decoded) and decoded.chars.all(is_settled))
}

// These are visible, apart from the plain space, and stay as they are in any order.
inline fn is_settled(char: Char) -> Bool {
  match char {
    ' '..='\u{7f}' => true
    '\u{a1}'..='\u{ac}' | '\u{ae}'..='\u{2ff}' | '\u{1e00}'..='\u{1eff}' => true  // Latin
    '\u{390}'..='\u{482}' => true  // Greek and Cyrillic
    '\u{2010}'..='\u{2017}' | '\u{201a}'..='\u{2027}' => true  // Dashes and other quotes
    '\u{3041}'..='\u{3096}' | '\u{30a0}'..='\u{30ff}' => true  // Kana
    '\u{4e00}'..='\u{9fff}' => true  // Chinese
    '\u{ac00}'..='\u{d7a3}' => true  // Korean
    else => false
  }
}
