// Text that stays on one line, and can't disturb the words around it in a mail.

// It has no line break, control character, or mark that changes the direction of text.
pub fn is_plain(text: Str) -> Bool { not text.char_list().any(char => char.is_unsafe_to_print()) }
