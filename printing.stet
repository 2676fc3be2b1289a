// How moves and refusals show a caller's items and names.

import unicode

// The value's printed text, in double quotes and with escapes if it could mislead without them.
pub fn shown<T: Shown>(value: T) -> Text {
  text = "{value}"
  if needs_quotes(text) { quoted(text) } else { text }
}

// Text that begins with a quote is quoted too, or it could pass for the quoted form of another.
fn needs_quotes(text: Str) -> Bool {
  for character in text.chars {
    if is_control_or_break(character) { return true }
  }

  text.is_empty() or text.starts_with("\"") or unicode.trim(text).size < text.size
}

fn is_control_or_break(character: Char) -> Bool {
  character is '\0'..='\x1f' | '\x7f'..='\u{9f}' | '\u{2028}' | '\u{2029}'
}

// A grouping prints as lists, so this takes the escapes from a list of one. A list leaves three of
// Unicode's line breaks as they are, and those would split the line in some viewers.
fn quoted(text: Str) -> Text {
  listed = "{[text]}"
  listed[1..listed.size - 1]
    .replace("\u{85}", `\u{85}`)
    .replace("\u{2028}", `\u{2028}`)
    .replace("\u{2029}", `\u{2029}`)
}
