// Which families come, and whom they take, as the README has it. families.stet and homes.stet are
// proved against this. It has its own numbers and must not call their checks, or one slip would
// change both.
import ./cats { Cat, Move }
import ./diary { Diary }
import ./families { Family }
import ./homes { Homes, Trip }
import ./meaning { examples, is_hard, says_no_to_nobody }
import ./sketch { Trait }
import ./trust { accepts, trust }

pub spec fn comes_for(litter_number: Int, family: Family) -> Bool {
  turn = litter_number.floor_mod(5)
  match family {
    :old_hand | :farmhouse => true
    :dog_walker => turn is 4 | 0
    :knitter => turn is 0 | 1
    :runner => turn is 1 | 2
    :parcel_collector => turn is 2 | 3
    :cat_lover => turn is 3 | 4
  }
}

// The sketch's line that a numbered family goes by, and how many of its meetings they ask for.
pub spec fn asks_for(family: Family) -> (Trait, Int)? {
  match family {
    :old_hand | :farmhouse => none
    :dog_walker => (Trait.underdog, 2)
    :knitter => (Trait.string_lover, 6)
    :runner => (Trait.sprinter, 5)
    :parcel_collector => (Trait.ambusher, 2)
    :cat_lover => (Trait.good_sport, 4)
  }
}

pub spec fn has_no_hard_move(diary: Diary, cat: Cat) -> Bool {
  every move: Move { not is_hard(diary, cat, move) }
}

pub spec fn takes_alone(diary: Diary, family: Family, cat: Cat) -> Bool {
  if cat == :elder { return false }

  (about, needed) = asks_for(family) else return family == :old_hand
  has_no_hard_move(diary, cat)
    and examples(diary.meetings, cat, about).size >= needed
    and (family != :cat_lover or says_no_to_nobody(diary.meetings, cat))
}

pub spec fn takes_together(diary: Diary, family: Family, one: Cat, other: Cat) -> Bool {
  history = diary.meetings
  one != other and one != :elder and other != :elder and match family {
    :old_hand => (has_no_hard_move(diary, one) or has_no_hard_move(diary, other))
      and accepts(history, one, other)
      and accepts(history, other, one)
    :farmhouse => has_no_hard_move(diary, one)
      and has_no_hard_move(diary, other)
      and trust(history, one, other) >= 2
      and trust(history, other, one) >= 2
    else => false
  }
}

// Each placed kitten is with a family that came, and that takes it alone or with just one other.
pub spec fn are_allowed(came: [Family], diary: Diary, homes: Homes) -> Bool {
  every cat: Cat {
    if homes.of(cat) is some(family) { came.has(family) and is_welcome(diary, homes, family, cat) }
  }
}

// Whether the family takes this kitten beside any others that are going there.
pub spec fn is_welcome(diary: Diary, homes: Homes, family: Family, cat: Cat) -> Bool {
  is_alone = every other: Cat { homes.of(other) != family or other == cat }
  if is_alone { return takes_alone(diary, family, cat) }

  any mate: Cat {
    homes.of(mate) == family
      and takes_together(diary, family, cat, mate)
      and every other: Cat { homes.of(other) != family or other == cat or other == mate }
  }
}

// Only a kitten with no home can be sent, and only to a family that has room and would take it.
pub spec fn can_go(came: [Family], diary: Diary, homes: Homes, trip: Trip) -> Bool {
  Trip { cat, family, companion } = trip
  came.has(family) and homes.of(cat) is none and match companion {
    none => is_welcome(diary, homes, family, cat)
    some(friend) => family == :farmhouse
      and homes.of(friend) is none
      and takes_together(diary, family, cat, friend)
      and every other: Cat { homes.of(other) != family }
  }
}
