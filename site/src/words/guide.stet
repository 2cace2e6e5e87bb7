// What the page tells the carer about the cats and the toys.
import ../rules/cats { Cat, Toy }
import ../rules/goals { is_friend }
import ../rules/meeting { Meeting }
import ../rules/trust { accepts, trust }

pub table role_of(cat: Cat) -> Str {
  :bully   => "the bully"
  :bruiser => "the bruiser"
  :scamp   => "the scamp"
  :dreamer => "the dreamer"
  :runt    => "the runt"
  :elder   => "the old cat"
}

pub table toy_hint(toy: Toy) -> Str {
  :bare   => "A plain wrestle, which the bigger cat tends to win."
  :string => "Two who won't wrestle bat it together, and make up."
  :box    => "The smaller cat springs out, and is likelier to win."
  :tunnel => "Just pounces and a chase. Nobody gets pinned."
}

pub table Attitude | label: Str {
  friend           | "friend"
  willing          | "yes"
  wary             | "wary"
  refusing         | "no"
}

pub fn attitude_of(history: [Meeting], cat: Cat, partner: Cat) -> Attitude {
  claim if result == :friend {
    accepts(history, cat, partner) and accepts(history, partner, cat)
  }

  if not accepts(history, cat, partner) { return :refusing }
  if is_friend(history, cat, partner) { return :friend }

  if trust(history, cat, partner) >= 0 { :willing } else { :wary }
}

pub fn signed(number: Int) -> Text {
  if number > 0 { "+{number}" } else if number < 0 { "−{-number}" } else { "0" }
}
