// Puts awkward text in every place where a move or a refusal shows an item or a name.
import groupings { CantName, CantStay, DifferentItems, Grouping, InTwoGroups, Move, WrongRows }
import unicode

// All that Unicode says must end a line.
const line_breaks: List<Char> = ['\n', '\x0b', '\x0c', '\r', '\u{85}', '\u{2028}', '\u{2029}']

const awkward: List<Char> = line_breaks
  + ['\t', '\0', '\x1b', '\x7f', '\u{9f}', ' ', '\u{a0}', '\u{3000}', '\u{200f}']
  + ['"', '\\', '\'', '[', ']', 'n', 'ë']

// Positions in `awkward`.
type Picks = List<Pick>
type Pick = Int where 0 <= it < 23

expect awkward.size == 23

fn text_of(picks: Picks) -> Text { picks.map(pick => "{awkward[pick]}").join("") }

test "each move and refusal is one line that can be read back" (picks: Picks, any_text: Text) {
  check_all(text_of(picks))
  check_all(any_text)
}

test "empty text, and each awkward character wherever it is, prints on one line and reads back" {
  check_all("")
  for character in awkward {
    for text in ["{character}", "{character}a", "a{character}", "a{character}b"] { check_all(text) }
  }
}

test "only the characters that call for quotes get them, with a grouping's escapes" {
  set_time_limit(120s)
  spaces = [0x20, 0xa0, 0x1680, 0x202f, 0x205f, 0x3000] + List.filled_by(11, n => 0x2000 + n)

  // Unicode has no white space or control character after U+3000.
  for code in List.filled_by(0x3100, n => Int(n)) + [0xfeff, 0x1f600, 0x10fe80, 0x10ffff] {
    character = Char.of(u32(code)) else panic("none of these is a surrogate")
    if code is 0x85 | 0x2028 | 0x2029 { continue }  // printing.tests has their own escapes.

    is_control = code < 0x20 or 0x7f <= code < 0xa0
    for (text, is_quoted) in [
      ("a{character}b", is_control),
      ("a{character}", is_control or spaces.has(code)),
      ("{character}b", is_control or spaces.has(code) or character == '"'),
    ] {
      in_grouping = "{Grouping<Text>.one_group([text])}".trim_prefix("[[").trim_suffix("]]")
      expect shown_as(text) == if is_quoted { in_grouping } else { text }
    }
  }
}

fn check_all(text: Text) {
  expect_one_line_each(text)

  // If the text can be read back, then no other text is shown as the same characters.
  shown = shown_as(text)
  expect read_back(shown) == text
  expect all_printed(text) == all_printed("#").map(lines => lines.replace("#", shown))
}

fn shown_as(text: Text) -> Text { "{WrongRows.missing(text)}".trim_suffix(" has no row") }

// The text that a reader takes this to stand for. Outside quotes, they can't see white space at
// either end, or that there's an item at all if it's blank.
fn read_back(shown: Str) -> Text? {
  var rest = shown.strip_prefix("\"") else {
    return if unicode.trim(shown).is_empty() { none } else { "{unicode.trim(shown)}" }
  }

  var text = ""
  while rest != "\"" {
    (character, size) = try first_character(rest)
    text.push_char(character)
    rest = rest[size..]
  }

  text
}

// The character that some quoted text starts with, and how many bytes it's written in.
fn first_character(text: Str) -> (Char, Int)? {
  match text.bytes {
    ['"', ..] => none
    ['\\', 'n', ..] => ('\n', 2)
    ['\\', '"' | '\\', ..] => (Char(text[1]), 2)
    ['\\', 'x', ..] => (try from_hex(text[2..4]), 4)
    ['\\', 'u', ..] => {
      end = try text.find('}')
      (try from_hex(text[3..end]), end + 1)
    }
    ['\\', ..] => none
    else => try text.bytes.decode_char(0)
  }
}

fn from_hex(digits: Str) -> Char? { Char.of(u32(try digits.parse_digits(16))) }

fn expect_one_line_each(text: Text) {
  for line in single_lines(text) { expect count_lines(line) == 1 }
  for (lines, move_count) in printed_plans(text) { expect count_lines(lines) == move_count }
}

fn count_lines(text: Str) -> Int { 1 + text.char_list().count(c => line_breaks.has(c)) }

fn all_printed(text: Text) -> List<Text> {
  single_lines(text) + printed_plans(text).map(((lines, _)) => lines)
}

// A move by itself, and each refusal that names an item, with the text in each place in turn.
fn single_lines(text: Text) -> List<Text> {
  var lines: List<Text> = [
    "{Move { item: text, from: 0, to: 1 }}",
    "{InTwoGroups { item: text }}",
    "{DifferentItems.only_in_first(text)}",
    "{DifferentItems.only_in_second(text)}",
    "{CantStay.unknown(text)}",
    "{WrongRows.unknown(text)}",
    "{WrongRows.missing(text)}",
    "{WrongRows.two_names(text)}",
    "{CantName.unknown(text)}",
  ]

  pairs: List<(Text, Text)> = [(text, "other"), ("other", text)]
  for (a, b) in pairs {
    lines.push("{CantStay.parted(a, b)}")
    lines.push("{CantStay.joined(a, b)}")
    lines.push("{WrongRows.parted(a, b)}")
    lines.push("{WrongRows.joined(a, b)}")
    lines.push("{CantName.taken(a, b)}")
  }

  lines
}

// Plans and their names, each with its number of moves. Between them, the text is an item that
// moves, the item that each kind of group is called after, an old name and a new name.
fn printed_plans(text: Text) -> List<(Text, Int)> {
  var printed = List<(Text, Int)>()
  for place in 0..5 {
    // Items 0 and 2 stay, item 1 starts a new group, and items 3 and 4 leave one that closes.
    items = List.filled_by(5, at => if at == place { copy text } else { "item {at}" })
    names = List.filled_by(4, at => if at == place { copy text } else { "name {at}" })
    rows = List.filled_by(5, at => (copy items[at], copy names[[0, 0, 1, 2, 2][at]]))
    second =
      Grouping<Text>.of_labels(List.filled_by(5, at => (copy items[at], [0, 1, 2, 2, 0][at])))
    plan = Grouping<Text>.of_labels(rows).plan_to(second, [items[0], items[2]])
    printed.push(("{plan}", 3))
    printed.push(("{plan.names(rows, names[3..])}", 3))
  }

  printed
}
