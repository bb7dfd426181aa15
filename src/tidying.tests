test tidy {
  " Ann \t\r\n Tan\u{a0}"       => "Ann Tan"
  "A\u{ad}n\u{200b}n"           => "Ann"
  "\u{feff} \u{200e}"           => ""
  "Zoe\u{308}"                  => "Zo\u{eb}"
  "‘Tis O’Neil's"               => "'Tis O'Neil's"

  // Marks go first, so they don't keep spaces apart, or a letter from its accent.
  "Ann \u{200b} Tan \u{200b}"   => "Ann Tan"
  "Zoe\u{34f}\u{308}"           => "Zo\u{eb}"

  // Capitals, other alphabets and other shapes of a letter are kept.
  "A \u{391} \u{410} a Nº ﬁ Ａ" => "A \u{391} \u{410} a Nº ﬁ Ａ"

  // So is all else that looks like an apostrophe.
  "` ´ ʼ ‚ ‛ ′ “ ”"             => "` ´ ʼ ‚ ‛ ′ “ ”"
}

// The four steps, one at a time and with no shortcut.
fn plain_tidy(text: Str) -> Text {
  visible = text.chars.filter(char => not unicode.is_default_ignorable(char)).map(char => "{char}")
  spaced = unicode.words(visible.join("")).join(" ")
  unicode.nfc(spaced.replace("\u{2018}", "'").replace("\u{2019}", "'"))
}

fn expect_tidied(text: Str) {
  tidied = tidy(text)
  expect tidied == plain_tidy(text) and tidy(tidied) == tidied
}

test "every short text is tidied by the four steps" {
  pieces: [Str] = ["", "e", "é", " ", "\t", "\u{a0}", "\u{ad}", "\u{301}", "’"]
  expect_tidied([each(pieces), each(pieces), each(pieces), each(pieces)].join(""))
}

test "so is every character" {
  for code in 0..=0x10_ffff {
    if Char.of(u32(code)) is some(char) { expect_tidied("x{char}x") }
  }
}

test "so is any text" (text: Text) { expect_tidied(text) }

test "a settled character is left alone, whatever comes before it" {
  for code in 0..=0x10_ffff {
    char = Char.of(u32(code)) else continue

    // Only these are ever composed with the character before them.
    var parts = List<Int>()
    unicode.push_nfd_codes(edit parts, char)
    for part in parts[1..] {
      expect Char.of(u32(part)) is some(later) and not is_settled(later)
    }

    // Any accent would be moved in front of U+0345.
    if is_settled(char) {
      text = "x\u{345}{char}x"
      expect plain_tidy(text) == text
    }
  }
}
