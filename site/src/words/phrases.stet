// Joins words as a sentence would, as in "Pip, Ziggy and Mabel".
pub fn listed(words: [Text], conjunction: Str = "and") -> Text {
  last = words.last() else return ""
  if words.size == 1 { last } else { "{words[..words.size - 1].join(", ")} {conjunction} {last}" }
}

expect listed(["Pip"]) == "Pip"
expect listed(["Pip", "Ziggy", "Mabel"], conjunction: "or") == "Pip, Ziggy or Mabel"
