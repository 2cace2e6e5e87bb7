// What the browser keeps. A save from before there were families is one with no homes.
import format { Flat }
import json { Json }
import ./cats { Cat }
import ./diary { Diary }
import ./families { Family }
import ./homes { Adoptions, Homes }
import ./season { Plan, Season }
import ./wishes { are_allowed, is_welcome }

// These homes are only as the text had them. Adoptions decides whether they stand.
pub data Save {
  season: Flat<Season>,
  homes: Homes = Homes {},
  // What had been chosen when the extra day began, if that day cost a kitten its home.
  homes_before: Homes? = none,
}

pub Save is Json { is_saved = true }

pub fn Save.new(take season: Season) -> Save { Save { season: Flat(season) } }

pub fn Save.adoptions(self) -> Adoptions { Adoptions(@season.value, @homes) }

// The save as it'd be with one more day in it, or none if that day can't be played.
pub fn Save.with_day(self, plan: Plan) -> Save? {
  claim (result is not none) == @season.value.allows(plan)
  claim if result is some(next) {
    next.season.value.litter_number == @season.value.litter_number
      and next.season.value.plans == @season.value.plans + [plan]
  }

  // A day places nobody, and a kitten keeps its home if that family would still take it.
  claim if result is some(next) {
    (before, after) = (@adoptions().homes, next.adoptions())
    after.homes == next.homes and every cat: Cat {
      match before.of(cat) {
        none => after.homes.of(cat) is none
        some(family) => after.homes.of(cat) == family
          or (after.homes.of(cat) is none and not is_welcome(after.diary, before, family, cat))
      }
    }
  }

  var season = copy @season.value
  if not season.add_day(plan) { return none }

  chosen = @adoptions().homes
  homes = Adoptions(season, Homes {}).still_standing(chosen)
  Save { season: Flat(season), homes, homes_before: if homes == chosen { none } else { chosen } }
}

// The kitten or pair that a family had agreed to and now refuses, and those of them that came back.
pub data Rejection { cats: List<Cat>, came_back: List<Cat> }

// Returns none unless the extra day cost a kitten its home with this family.
pub fn Save.rejection(self, family: Family) -> Rejection? {
  // The carer is never warned off a home that's open: whatever else is chosen, the family won't
  // have all of these.
  claim if result is some(rejection) {
    every homes: Homes {
      if are_allowed(@adoptions().families, @adoptions().diary, homes) {
        any cat in rejection.cats { homes.of(cat) != family }
      }
    }
  }

  before = try @homes_before
  if not @season.value.has_had_extra_day() { return none }

  // Only a damaged save has half a pair at the farmhouse, which might take it with a friend.
  cats = before.going_to(family)
  if family == :farmhouse and cats.size == 1 { return none }

  kept = @adoptions().still_standing(before)
  came_back = cats.filter(cat => kept.of(cat) is none)
  if came_back.is_empty() { return none }

  spec (families, diary) = (@adoptions().families, @adoptions().diary)
  spec cat = came_back[0]
  prove before.of(cat) == family and kept.of(cat) is none
  prove not families.has(family) or not is_welcome(diary, before, family, cat)
  prove if family == :farmhouse {
    any mate: Cat { mate != cat and before.of(mate) == family }
  }

  prove every homes: Homes {
    if are_allowed(families, diary, homes) {
      any other: Cat { before.of(other) == family and homes.of(other) != family }
    }
  } by {
    more_company_is_no_help(diary, before, homes, family, cat)
  }

  Rejection { cats, came_back }
}

// Kittens that a family refuses aren't made welcome by adding others, unless it's a lone kitten at
// the farmhouse.
proof fn more_company_is_no_help(diary: Diary, few: Homes, more: Homes, family: Family, cat: Cat) {
  require few.of(cat) == family
  require if family == :farmhouse {
    any mate: Cat { mate != cat and few.of(mate) == family }
  }

  claim if is_welcome(diary, more, family, cat)
      and (every other: Cat { few.of(other) != family or more.of(other) == family }) {
    is_welcome(diary, few, family, cat)
  }
}

// Homes that can't be read don't cost the carer the diary. They're read strictly, so that a kitten
// that's named twice, or a cat that isn't a kitten, spoils them all.
pub fn read_save(text: Str) -> Save? {
  season = try json.try_decode<Season>(text)
  homes = read_homes(text, "homes") else Homes {}
  Save { season: Flat(season), homes, homes_before: read_homes(text, "homes_before") }
}

fn read_homes(text: Str, field: Str) -> Homes? {
  some(json.parse(text).at(field).decode_strict<Homes>()) catch _ { none }
}
