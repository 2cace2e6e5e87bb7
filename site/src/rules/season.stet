// A season is one litter's stay. It's kept as the carer's plan for each day, and the diary is
// played out from those plans, so nothing that's saved can put a false page in it.
import json { Json }
import random { Rng }
import ./cats { Cat, Spot, Toy }
import ./diary { Diary }
import ./litter { Litter }
import ./meeting { Meeting, Occasion }
import ./trust { accepts }
import ./tussle

pub const days_in_season = 10
pub const meetings_a_day = 6

// The old cat comes down only for a sardine, and goes back up once she's told off this many.
pub const sardines = 3
pub const elder_patience = 2

pub data Toys { window: Toy = :bare, rug: Toy = :bare, door: Toy = :bare }
pub data Plan { playmates: List<Cat> = [], toys: Toys = Toys {} }

pub type Season { pub readonly litter_number: Int = 0, pub readonly plans: List<Plan> = [] }
  claim @plans.size <= days_in_season
  claim @plans.count(plan => plan.playmates.has(:elder)) <= sardines

pub Season is Json

pub fn Toys.at(self, spot: Spot) -> Toy {
  match spot {
    :window => @window
    :rug => @rug
    :door => @door
  }
}

pub fn Toys.put(edit self, spot: Spot, toy: Toy) {
  match spot {
    :window => @window = toy
    :rug => @rug = toy
    :door => @door = toy
  }
}

// The cats in the playroom, from the biggest kitten to the old cat.
pub fn Plan.cats(self) -> List<Cat> { Cat.all.filter(cat => @playmates.has(cat)) }

pub fn Season.new(litter_number: Int) -> Season { Season { litter_number } }

pub fn Season.is_over(self) -> Bool { @plans.size == days_in_season }

pub fn Season.sardines_left(self) -> Int {
  sardines - @plans.count(plan => plan.playmates.has(:elder))
}

pub fn Season.allows(self, plan: Plan) -> Bool {
  not @is_over()
    and plan.cats().size >= 2
    and (@sardines_left() > 0 or not plan.playmates.has(:elder))
}

pub fn Season.add_day(edit self, take plan: Plan) -> Bool {
  claim result == (old self).allows(plan)
  claim @plans == if result { old @plans + [plan] } else { old @plans }

  if not @allows(plan) { return false }
  @plans.push(plan)
  true
}

pub fn Season.diary(self) -> Diary {
  var diary = Diary(Litter(@litter_number))
  for i, plan in @plans {
    var rng = random.stream(@litter_number, i)
    play_day(edit diary, edit rng, i + 1, plan)
  }

  diary
}

fn play_day(edit diary: Diary, edit rng: Rng, day: Int, plan: Plan) {
  // Play goes round the room, so that each toy gets an equal share.
  first_spot = rng.below(Spot.all.size)
  for turn in 0..meetings_a_day {
    spot = Spot.all[(first_spot + turn) % Spot.all.size]
    toy = plan.toys.at(spot)
    present = plan.cats().filter(cat => cat != :elder or not has_elder_left(diary.meetings, day))
    (host, guest) = pick_pair(edit rng, diary.meetings, present, toy) else continue
    occasion = Occasion { day, spot, toy, host, guest }
    diary.meet(occasion, tussle.improvise(edit rng, diary, occasion))
  }
}

pub fn has_elder_left(history: [Meeting], day: Int) -> Bool {
  history.count(meeting => meeting.occasion.day == day and meeting.is_scolding()) >= elder_patience
}

// Bold kittens ask most often. A kitten asks only a cat that it would say yes to itself, though
// any two will drift together at the string.
fn pick_pair(edit rng: Rng, history: [Meeting], present: [Cat], toy: Toy) -> (Cat, Cat)? {
  claim if result is some((host, guest)) {
    host != guest and present.has(host) and present.has(guest)
  }

  pairs = present
    .flat_map(host => present.map(guest => (host, guest)))
    .filter(((host, guest)) => host != guest and (toy == :string or accepts(history, host, guest)))
  pairs.get(try rng.weighted(pairs.map(((host, _)) => F64(host.boldness))))
}
