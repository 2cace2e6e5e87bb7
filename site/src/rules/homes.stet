// Where each kitten is going, and the choices that the carer has on adoption day.
import json { Json }
import ./cats { Cat, Move, kittens }
import ./diary { Diary }
import ./families { Family, families_for }
import ./season { Season }
import ./trust { accepts }
import ./wishes { are_allowed, can_go, comes_for, is_welcome }

// A kitten has one field, so it can't have two homes.
pub data Homes {
  bully: Family? = none,
  bruiser: Family? = none,
  scamp: Family? = none,
  dreamer: Family? = none,
  runt: Family? = none,
}

pub Homes is Json

pub fn Homes.of(self, cat: Cat) -> Family? {
  match cat {
    :bully => @bully
    :bruiser => @bruiser
    :scamp => @scamp
    :dreamer => @dreamer
    :runt => @runt
    :elder => none
  }
}

fn Homes.giving(self, cat: Cat, home: Family?) -> Homes {
  match cat {
    :bully => Homes { ..self, bully: home }
    :bruiser => Homes { ..self, bruiser: home }
    :scamp => Homes { ..self, scamp: home }
    :dreamer => Homes { ..self, dreamer: home }
    :runt => Homes { ..self, runt: home }
    :elder => panic("the old cat lives here")
  }
}

pub fn Homes.found(self) -> Int {
  claim result == 5 - [@bully, @bruiser, @scamp, @dreamer, @runt].count(home => home is none)

  kittens.count(cat => @of(cat) is not none)
}

pub fn Homes.going_to(self, family: Family) -> List<Cat> {
  claim every cat: Cat { result.has(cat) == (@of(cat) == family) }
  claim every i in 1..result.size {
    every earlier in 0..i { result[earlier] != result[i] }
  }

  kittens.filter(cat => @of(cat) == family)
}

// The farmhouse's pair comes back together.
pub fn Homes.without(self, cat: Cat) -> Homes {
  require cat != :elder
  claim every other: Cat {
    is_back = other == cat or (@of(cat) == Family.farmhouse and @of(other) == Family.farmhouse)
    result.of(other) == (if is_back { none } else { @of(other) })
  }

  var left = self
  for other in kittens {
    if other == cat or (@of(cat) == Family.farmhouse and @of(other) == Family.farmhouse) {
      left = left.giving(other, none)
    }
  }

  left
}

// Just these kittens keep their homes.
pub fn Homes.only(self, cats: [Cat]) -> Homes {
  claim every cat: Cat {
    result.of(cat) == (if cats.has(cat) { @of(cat) } else { none })
  }

  var kept = self
  for cat in kittens {
    if not cats.has(cat) { kept = kept.giving(cat, none) }
  }

  kept
}

// One kitten's journey to a family. It has a companion only on the way to the farmhouse.
pub data Trip { cat: Cat, family: Family, companion: Cat? = none }

// The families at the door, and the homes that they've agreed to.
pub type Adoptions {
  pub readonly families: List<Family>,
  pub readonly diary: Diary,
  pub readonly homes: Homes,
}
  claim are_allowed(@families, @diary, @homes)

// No kitten has to live with one that it says no to. A kitten that plays too hard goes only to the
// old hand, and never with another that does.
pub proof fn nobody_is_badly_homed(adoptions: Adoptions, cat: Cat, mate: Cat) {
  spec (homes, diary) = (adoptions.homes, adoptions.diary)
  spec is_rough = any move: Move { diary.force(cat, move) > 2 }
  claim if is_rough { homes.of(cat) is none | some(:old_hand) }
  claim if mate != cat and homes.of(cat) is not none and homes.of(mate) == homes.of(cat) {
    accepts(diary.meetings, cat, mate)
      and (not is_rough or every move: Move { diary.force(mate, move) <= 2 })
  }
}

// Taking a kitten back never leaves homes that break a rule, which would lose them all.
pub proof fn any_kitten_can_come_back(adoptions: Adoptions, cat: Cat) {
  require cat != :elder
  claim are_allowed(adoptions.families, adoptions.diary, adoptions.homes.without(cat))
}

pub fn families_at_the_door(season: Season) -> List<Family> {
  if season.have_families_come() { families_for(season.litter_number) } else { [] }
}

// `wanted` may come from any save. If it breaks a rule, nobody is placed.
pub fn Adoptions.new(season: Season, wanted: Homes) -> Adoptions {
  claim result.diary == season.diary()
  claim every family: Family {
    result.families.has(family)
      == (season.have_families_come() and comes_for(season.litter_number, family))
  }

  claim result.homes
    == if are_allowed(result.families, result.diary, wanted) { wanted } else { Homes {} }

  empty = Adoptions {
    families: families_at_the_door(season),
    diary: season.diary(),
    homes: Homes {},
  }

  if empty.allows(wanted) { Adoptions { ..empty, homes: wanted } } else { empty }
}

fn Adoptions.allows(self, homes: Homes) -> Bool {
  claim result == are_allowed(@families, @diary, homes)

  kittens.all(cat => {
    family = homes.of(cat) else return true
    @families.has(family) and welcomes(@diary, homes, family, cat)
  })
}

// Whether the family takes this kitten, with any others that are going there.
pub fn welcomes(diary: Diary, homes: Homes, family: Family, cat: Cat) -> Bool {
  proved require homes.of(cat) == family
  claim result == is_welcome(diary, homes, family, cat)

  match homes.going_to(family) {
    [_] => family.takes_one(diary, cat)
    [one, other] => family.takes_two(diary, one, other)
    else => false
  }
}

// The homes as they'd be after this trip, or none if it can't be made.
pub fn Adoptions.after(self, trip: Trip) -> Homes? {
  claim (result is not none) == can_go(@families, @diary, @homes, trip)
  claim if result is some(homes) { are_allowed(@families, @diary, homes) }
  claim if result is some(homes) {
    every cat: Cat {
      is_going = cat == trip.cat or cat == trip.companion
      homes.of(cat) == (if is_going { some(trip.family) } else { @homes.of(cat) })
    }
  }

  var homes = @homes
  if trip.cat == :elder or homes.of(trip.cat) is not none { return none }
  homes = homes.giving(trip.cat, trip.family)
  if trip.companion is some(friend) {
    if trip.family != :farmhouse or friend == :elder or homes.of(friend) is not none { return none }
    homes = homes.giving(friend, trip.family)
  }

  if @allows(homes) { homes } else { none }
}

// Every trip that this kitten could make now.
pub fn Adoptions.trips(self, cat: Cat) -> List<Trip> {
  claim every trip: Trip {
    result.has(trip) == (trip.cat == cat and can_go(@families, @diary, @homes, trip))
  }

  companions: List<Cat?> = [none] + kittens.map(other => some(other))
  all = @families.flat_map(family => companions.map(companion => Trip { cat, family, companion }))
  prove every trip: Trip {
    if trip.cat == cat and @families.has(trip.family) and trip.companion != Cat.elder {
      all.has(trip)
    }
  } by {
    prove companions.has(trip.companion)
    prove companions.map(companion => Trip { cat, family: trip.family, companion }).has(trip)
  }

  all.filter(trip => @after(trip) is not none)
}

// The most kittens that could be placed at once, whatever has been chosen so far.
pub fn Adoptions.most(self) -> Int {
  claim any homes: Homes {
    are_allowed(@families, @diary, homes) and homes.found() == result
  }

  claim every homes: Homes {
    if are_allowed(@families, @diary, homes) { homes.found() <= result }
  }

  var best = Homes {}
  for homes in every_way_among(@families) {
    if homes.found() > best.found() and @allows(homes) { best = homes }
  }

  best.found()
}

// The carer can get to any homes that the rules allow, the best included, a trip at a time: while
// one of those kittens is still waiting, it can be sent there, with nobody who belongs elsewhere.
pub proof fn any_allowed_homes_can_be_reached(
  adoptions: Adoptions,
  goal: Homes,
  cat: Cat,
  family: Family,
) {
  spec (families, diary, homes) = (adoptions.families, adoptions.diary, adoptions.homes)

  require are_allowed(families, diary, goal)
  require every other: Cat { homes.of(other) is none or homes.of(other) == goal.of(other) }
  require homes.of(cat) is none and goal.of(cat) == family

  spec friend = kittens.first_where(other => other != cat and goal.of(other) == Family.farmhouse)
  claim can_go(families, diary, homes, Trip {
    cat,
    family,
    companion: if family == :farmhouse { friend } else { none },
  })
}

spec fn are_among(families: [Family], homes: Homes) -> Bool {
  every cat: Cat {
    if homes.of(cat) is some(family) { families.has(family) }
  }
}

// Four families give only 3,125 ways, so all of them can be tried.
fn every_way_among(families: [Family]) -> List<Homes> {
  claim every homes: Homes {
    if are_among(families, homes) { result.has(homes) }
  }

  var ways: List<Homes> = [Homes {}]
  for i, cat in kittens {
    invariant every homes: Homes {
      if are_among(families, homes) and (every later in kittens[i..] { homes.of(later) is none }) {
        ways.has(homes)
      }
    }

    more = ways.flat_map(homes => families.map(family => homes.giving(cat, family)))
    prove every homes: Homes {
      if homes.of(cat) is some(home) and families.has(home) and ways.has(homes.giving(cat, none)) {
        more.has(homes)
      }
    } by {
      prove families.map(family => homes.giving(cat, none).giving(cat, family)).has(homes)
    }

    prove every homes: Homes {
      if are_among(families, homes)
          and (every later in kittens[i + 1..] { homes.of(later) is none }) {
        ways.has(homes.giving(cat, none))
      }
    }

    ways += more
  }

  ways
}
