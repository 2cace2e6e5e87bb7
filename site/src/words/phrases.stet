import ../rules/cats { Cat }
import ../rules/litter { Litter }

// Joins words as a sentence would, as in "pin, kick and bite".
pub fn listed(words: [Text]) -> Text {
  last = words.last() else return ""
  if words.size == 1 { last } else { "{words[..words.size - 1].join(", ")} and {last}" }
}

expect listed(["pin"]) == "pin"
expect listed(["pin", "kick", "bite"]) == "pin, kick and bite"

pub fn names_of(litter: Litter, cats: [Cat]) -> Text { listed(cats.map(cat => litter.name(cat))) }

expect names_of(Litter(0), [:runt, :scamp, :bruiser]) == "Pip, Ziggy and Mabel"
