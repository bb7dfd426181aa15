import printf

test "a plain character is shown as it is, in one column" {
  for code in 0..0x400 {
    text = "{Char.of(u32(code)) else panic("these are all characters")}"
    if not is_plain(text) { continue }
    expect unicode.format_table([["{text}|"]], []) == "{text}|\n"
    expect printf.replace_control_chars(text) == text and unicode.display_width(text) == 1
  }
}

expect is_plain("Château d'Yquem")
expect cell("獺祭\t\u{200e}") == ("獺祭\u{fffd}", 5)
