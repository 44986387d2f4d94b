// Text that stays on one line, and can't disturb the words around it in a mail.

// It has no line break, control character, or mark that changes the direction of text.
pub fn is_plain(text: Str) -> Bool { not text.char_list().any(char => char.is_unsafe_to_print()) }

// Puts a space in place of each of those.
pub fn made_plain(text: Str) -> Text {
  var plain = ""
  for char in text.chars {
    plain.push_char(if char.is_unsafe_to_print() { ' ' } else { char })
  }

  plain
}

expect made_plain("a\r\nb\tc\u{85}d\u{2028}e\u{202e}f") == "a  b c d e f"

test "any text is made plain a character at a time, and plain text is left alone" (text: Text) {
  expect is_plain(made_plain(text)) and made_plain(text).char_count() == text.char_count()
  expect (made_plain(text) == text) == is_plain(text)
}
