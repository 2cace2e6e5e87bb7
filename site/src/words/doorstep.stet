// The families, what they say of a kitten, and how many have found a home.
import ../rules/cats { Cat, kittens }
import ../rules/families { Answer, Family }
import ../rules/litter { Litter }
import ../rules/lost_homes { LostHome }
import ./adoption { sentence }
import ./phrases { names_of }

// Each of these follows "the".
pub table noun(family: Family) -> Str {
  :old_hand         => "old hand"
  :farmhouse        => "farmhouse"
  :dog_walker       => "dog walker"
  :knitter          => "knitter"
  :runner           => "runner"
  :parcel_collector => "parcel collector"
  :cat_lover        => "cat lover"
}

pub fn wish(family: Family) -> Str {
  match family {
    :old_hand => "Takes any one kitten, and a second if at least one is gentle and neither says no to the other."
    :farmhouse => "Takes only one pair: two gentle kittens, each a friend of the other."
    :dog_walker => "Takes one gentle kitten that has pinned a bigger cat twice."
    :knitter => "Takes one gentle kitten that has shared the string 6 times."
    :runner => "Takes one gentle kitten that has had 5 chases."
    :parcel_collector => "Takes one gentle kitten that has won 2 bouts by springing from a box."
    :cat_lover =>
      "Takes one gentle kitten that was pinned 4 times, and still says yes to every littermate."
  }
}

pub fn reply(litter: Litter, answer: Answer) -> Text {
  match answer {
    :yes(line) => sentence(litter, line)
    :hard_move => "Still has a hard move"
    :too_few(count, needed) => "{count} of {needed}"
    :says_no(cat) => "Says no to {litter.name(cat)}"
  }
}

// Such as "the knitter", or "the farmhouse, with Ziggy".
pub fn destination(litter: Litter, family: Family, companion: Cat?) -> Text {
  cat = companion else return "the {noun(family)}"
  "the {noun(family)}, with {litter.name(cat)}"
}

pub fn word_of_lost_home(litter: Litter, family: Family, lost: LostHome) -> Text {
  LostHome { cats, came_back } = lost
  opening = "After the extra day, the {noun(family)} would no longer take {names_of(litter, cats)}"
  if cats.size == 1 { return "{opening}." }

  who = if came_back == cats { "both" } else { names_of(litter, came_back) }
  "{opening} together, so {who} came back."
}

pub fn tally(found: Int, most: Int) -> Text {
  if found == kittens.size { return "Every kitten has a home." }

  "Homes found: {found} of {kittens.size}. These families could take {most}."
}
