// Short ways to write an example's groupings and rows, and to read its refusals.
import groupings { Grouping }

// Each letter is an item, and spaces part the groups.
pub fn letters(groups: Str) -> Grouping<Text> {
  lists = groups.words().map(group => group.char_list().map(letter => "{letter}"))
  Grouping.of(lists) catch _ { panic("an example has each letter once") }
}

// A row with this name for each of these letters.
pub fn named(items: Str, name: Str) -> List<(Text, Text)> {
  letters(items).items().map(item => (item, "{name}"))
}

// What a call's refusal prints.
pub fn refusal<R, E: Shown>(call: fn() -> R fails E) -> Text {
  _ = call() catch e { return "{e}" }
  panic("the call wasn't refused")
}
