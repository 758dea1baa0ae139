// Joins items as a sentence would, as in "1, 2 or 4".
pub fn listed(items: [Text], conjunction: Str) -> Text {
  if items.size < 2 { return items.join("") }
  last = items.size - 1
  "{items[..last].join(", ")} {conjunction} {items[last]}"
}

expect listed([], "or") == "" and listed(["1"], "or") == "1"
expect listed(["1", "2"], "and") == "1 and 2" and listed(["1", "2", "4"], "or") == "1, 2 or 4"
