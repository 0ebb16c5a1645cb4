// Small pieces of grammar.
import unicode

// Joins items as in "a, b and c".
pub fn listed(items: [Text]) -> Text {
  last = items.last() else return ""
  if items.size == 1 { last } else { "{items[..items.size - 1].join(", ")} and {last}" }
}

pub fn capitalized(text: Str) -> Text {
  first = text.first_bytes(1)
  unicode.upper(first) + text[first.size..]
}

expect [listed([]), listed(["a"]), listed(["a", "b", "c"])] == ["", "a", "a, b and c"]
expect capitalized("your partner") == "Your partner"
