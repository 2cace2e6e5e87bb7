// A home is lost when the extra day leaves a family unwilling to take a kitten that it had agreed
// to. This says which homes are kept, how a loss is saved, and what the carer is told of it.
import format { Flat }
import ./cats { Cat, kittens }
import ./diary { Diary }
import ./families { Family }
import ./homes { Homes, families_at_the_door, welcomes }
import ./save { Save }
import ./season { Plan }
import ./wishes { are_allowed, has_no_hard_move, is_welcome }

// The save as it'd be with one more day in it, or none if that day can't be played. Only the
// extra day has any homes to lose.
pub fn with_day(save: Save, plan: Plan) -> Save? {
  claim (result is not none) == save.season.value.allows(plan)
  claim if result is some(next) {
    next.season.value.litter_number == save.season.value.litter_number
      and next.season.value.plans == save.season.value.plans + [plan]
  }

  // A day places nobody, and a kitten keeps its home if that family would still take it.
  claim if result is some(next) {
    (before, after) = (save.adoptions().homes, next.adoptions())
    after.homes == next.homes and every cat: Cat {
      match before.of(cat) {
        none => after.homes.of(cat) is none
        some(family) => after.homes.of(cat) == family
          or (after.homes.of(cat) is none and not is_welcome(after.diary, before, family, cat))
      }
    }
  }

  var season = copy save.season.value
  if not season.add_day(plan) { return none }

  chosen = save.adoptions().homes
  homes = homes_kept(families_at_the_door(season), season.diary(), chosen)
  Save { season: Flat(season), homes, homes_before: if homes == chosen { none } else { chosen } }
}

// What's left of the homes that were chosen before the day.
fn homes_kept(families: [Family], diary: Diary, chosen: Homes) -> Homes {
  claim are_allowed(families, diary, result)
  claim every cat: Cat { result.of(cat) is none or result.of(cat) == chosen.of(cat) }
  claim every cat: Cat {
    if chosen.of(cat) is some(family) and families.has(family) {
      if is_welcome(diary, chosen, family, cat) { result.of(cat) == family }
    }
  }

  // The old hand never loses both kittens, nor a rough one in place of a gentle one.
  claim every cat: Cat {
    if chosen.of(cat) == Family.old_hand and families.has(:old_hand) {
      any stayer: Cat {
        result.of(stayer) == Family.old_hand
          and (has_no_hard_move(diary, cat) or not has_no_hard_move(diary, stayer))
      }
    }
  }

  chosen.only(kittens.filter(cat => keeps_its_home(families, diary, chosen, cat)))
}

fn keeps_its_home(families: [Family], diary: Diary, chosen: Homes, cat: Cat) -> Bool {
  family = chosen.of(cat) else return false
  families.has(family)
    and (welcomes(diary, chosen, family, cat) or old_hands_pick(diary, chosen) == cat)
}

// The old hand still takes either of two that have fallen out. A rough one stays, since nobody else
// would take it, and otherwise the bigger does.
fn old_hands_pick(diary: Diary, chosen: Homes) -> Cat? {
  cats = chosen.going_to(:old_hand)
  cats.first_where(cat => not diary.is_gentle(cat)) else cats.first()
}

// The kitten or pair that a family had agreed to and now refuses, and those of them that came back.
pub data LostHome { cats: List<Cat>, came_back: List<Cat> }

// The carer is told of a lost home for as long as this is true.
pub fn LostHome.leaves_one_waiting(self, homes: Homes) -> Bool {
  @came_back.any(cat => homes.of(cat) is none)
}

// Returns none unless the extra day cost a kitten its home with this family.
pub fn lost_home(save: Save, family: Family) -> LostHome? {
  // The carer is never put off a home that's open: whatever else is chosen, the family won't have
  // all of these.
  claim if result is some(lost) {
    every homes: Homes {
      if are_allowed(save.adoptions().families, save.adoptions().diary, homes) {
        any cat in lost.cats { homes.of(cat) != family }
      }
    }
  }

  before = try save.homes_before
  if not save.season.value.has_had_extra_day() { return none }

  cats = before.going_to(family)
  if cats.is_empty() { return none }

  // Only a damaged save has half a pair at the farmhouse, which might take it with a friend.
  if family == :farmhouse and cats.size == 1 { return none }

  now = save.adoptions()
  kept = homes_kept(now.families, now.diary, before)
  came_back = cats.filter(cat => kept.of(cat) is none)
  if came_back.is_empty() { return none }

  proof a_lost_home_stays_lost(now.families, now.diary, before, family, came_back[0])
  LostHome { cats, came_back }
}

// If a kitten came back, no homes that keep the rules have all of those that it was to live with.
proof fn a_lost_home_stays_lost(
  families: [Family],
  diary: Diary,
  before: Homes,
  family: Family,
  cat: Cat,
) {
  require before.of(cat) == family
  require not families.has(family) or not is_welcome(diary, before, family, cat)
  require if family == :farmhouse {
    any mate: Cat { mate != cat and before.of(mate) == family }
  }

  claim every homes: Homes {
    if are_allowed(families, diary, homes) {
      any other: Cat { before.of(other) == family and homes.of(other) != family }
    }
  }

  prove every homes: Homes {
    if are_allowed(families, diary, homes) {
      any other: Cat { before.of(other) == family and homes.of(other) != family }
    }
  } by {
    more_company_is_no_help(diary, before, homes, family, cat)
  }
}

// Kittens that a family refuses aren't made welcome by adding others, unless it's a lone kitten at
// the farmhouse.
proof fn more_company_is_no_help(diary: Diary, few: Homes, more: Homes, family: Family, cat: Cat) {
  require few.of(cat) == family
  require if family == :farmhouse {
    any mate: Cat { mate != cat and few.of(mate) == family }
  }

  claim if is_welcome(diary, more, family, cat)
      and (every other: Cat { few.of(other) != family or more.of(other) == family }) {
    is_welcome(diary, few, family, cat)
  }
}
