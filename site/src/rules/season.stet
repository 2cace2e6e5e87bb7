// A season is one litter's stay. It's kept as the carer's plan for each day, and the diary is
// played out from those plans, so nothing that's saved can put a false page in it.
import json { Json }
import random { Rng }
import ./cats { Cat, Spot, Toy }
import ./diary { Diary }
import ./litter { Litter }
import ./meeting { Meeting, Occasion }
import ./trust { accepts }
import ./tussle

pub const days_in_season = 10
pub const meetings_a_day = 6

// The carer may keep the litter for one extra day.
const most_days = days_in_season + 1

// The old cat comes down only for a sardine, and goes back up once she's told off this many.
pub const sardines = 3
pub const elder_patience = 2

pub data Toys { window: Toy = :bare, rug: Toy = :bare, door: Toy = :bare }
pub data Plan { playmates: List<Cat> = [], toys: Toys = Toys {} }

pub type Season { pub readonly litter_number: Int = 0, pub readonly plans: List<Plan> = [] }
  claim @plans.size <= most_days
  claim @plans.count(plan => plan.playmates.has(:elder)) <= sardines

pub Season is Json

pub fn Toys.at(self, spot: Spot) -> Toy {
  match spot {
    :window => @window
    :rug => @rug
    :door => @door
  }
}

pub fn Toys.put(edit self, spot: Spot, toy: Toy) {
  match spot {
    :window => @window = toy
    :rug => @rug = toy
    :door => @door = toy
  }
}

// The cats in the playroom, from the biggest kitten to the old cat.
pub fn Plan.cats(self) -> List<Cat> { Cat.all.filter(cat => @playmates.has(cat)) }

pub fn Season.new(litter_number: Int) -> Season { Season { litter_number } }

// They come after the tenth day, and again after the extra one.
pub fn Season.have_families_come(self) -> Bool { @plans.size >= days_in_season }

pub fn Season.has_had_extra_day(self) -> Bool { @plans.size == most_days }

pub fn Season.sardines_left(self) -> Int {
  sardines - @plans.count(plan => plan.playmates.has(:elder))
}

pub fn Season.allows(self, plan: Plan) -> Bool {
  not @has_had_extra_day()
    and plan.cats().size >= 2
    and (@sardines_left() > 0 or not plan.playmates.has(:elder))
}

pub fn Season.add_day(edit self, take plan: Plan) -> Bool {
  claim result == (old self).allows(plan)
  claim @plans == if result { old @plans + [plan] } else { old @plans }
  claim @litter_number == old @litter_number

  if not @allows(plan) { return false }
  @plans.push(plan)
  true
}

// Only the cats that the carer brought down meet, and at the toys that the carer set out.
spec fn follows(plan: Plan, occasion: Occasion) -> Bool {
  plan.playmates.has(occasion.host)
    and plan.playmates.has(occasion.guest)
    and occasion.toy == plan.toys.at(occasion.spot)
}

// A bout is really played: it opens with a stalk and a pounce, and any chase is at a tunnel.
spec fn is_real_play(meeting: Meeting) -> Bool {
  Meeting { occasion, beats, .. } = meeting
  not meeting.is_bout()
    or (beats.size >= 2
      and beats[0].move == :stalk
      and beats[1].move == :pounce
      and (occasion.toy != :box or beats[1].by == occasion.smaller())
      and every beat in beats { beat.move != :chase or occasion.toy == :tunnel })
}

spec fn is_from(plans: [Plan], meeting: Meeting) -> Bool {
  day = meeting.occasion.day
  1 <= day <= plans.size and follows(plans[day - 1], meeting.occasion)
}

pub fn Season.diary(self) -> Diary {
  claim every meeting in result.meetings { is_from(@plans, meeting) and is_real_play(meeting) }
  claim identical(result, diary_after(@litter_number, @plans))
  claim adds_the_last_day(@litter_number, @plans, result.meetings)

  var diary = Diary(Litter(@litter_number))
  for i, plan in @plans {
    invariant every meeting in diary.meetings { is_from(@plans, meeting) and is_real_play(meeting) }
    invariant identical(diary, diary_after(@litter_number, @plans[..i]))

    diary = after_day(diary, @litter_number, i + 1, plan)
  }

  diary
}

// A day goes by the litter, its own plan and the days before it, and not by any that follow.
spec fn diary_after(litter_number: Int, plans: [Plan]) -> Diary {
  last = plans.last() else return Diary(Litter(litter_number))
  after_day(diary_after(litter_number, plans[..plans.size - 1]), litter_number, plans.size, last)
}

spec fn adds_the_last_day(litter_number: Int, plans: [Plan], history: [Meeting]) -> Bool {
  if plans.is_empty() { return true }

  earlier = diary_after(litter_number, plans[..plans.size - 1]).meetings
  earlier.size <= history.size
    and history[..earlier.size] == earlier
    and every meeting in history[earlier.size..] { meeting.occasion.day == plans.size }
}

fn after_day(take diary: Diary, litter_number: Int, day: Int, plan: Plan) -> Diary {
  spec earlier = old diary.meetings
  claim earlier.size <= result.meetings.size and result.meetings[..earlier.size] == earlier
  claim every meeting in result.meetings[earlier.size..] {
    meeting.occasion.day == day and follows(plan, meeting.occasion) and is_real_play(meeting)
  }

  var rng = random.stream(litter_number, day - 1)
  play_day(edit diary, edit rng, day, plan)
  diary
}

// One more day, such as the extra one, only adds meetings of its own to the end of the diary.
pub proof fn a_day_never_changes_an_earlier_one(before: Season, after: Season, plan: Plan) {
  require after.litter_number == before.litter_number and after.plans == before.plans + [plan]

  spec (earlier, all) = (before.diary().meetings, after.diary().meetings)
  claim earlier.size <= all.size and all[..earlier.size] == earlier
  claim every meeting in all[earlier.size..] { meeting.occasion.day == after.plans.size }
}

// These numbers are written out, so that a slip in the constants can't move them.
pub proof fn no_season_outstays_its_welcome(season: Season) {
  claim season.plans.size <= 11 and season.plans.count(plan => plan.playmates.has(:elder)) <= 3
}

fn play_day(edit diary: Diary, edit rng: Rng, day: Int, plan: Plan) {
  spec count = old diary.meetings.size
  claim count <= diary.meetings.size <= count + meetings_a_day
  claim diary.meetings[..count] == old diary.meetings
  claim every meeting in diary.meetings[count..] {
    meeting.occasion.day == day and follows(plan, meeting.occasion) and is_real_play(meeting)
  }

  // Play goes round the room, so that each toy gets an equal share.
  first_spot = rng.below(Spot.all.size)
  for turn in 0..meetings_a_day {
    invariant count <= diary.meetings.size <= count + turn
    invariant diary.meetings[..count] == old diary.meetings
    invariant every meeting in diary.meetings[count..] {
      meeting.occasion.day == day and follows(plan, meeting.occasion) and is_real_play(meeting)
    }

    spot = Spot.all[(first_spot + turn) % Spot.all.size]
    toy = plan.toys.at(spot)
    present = plan.cats().filter(cat => cat != :elder or not has_elder_left(diary.meetings, day))
    (host, guest) = pick_pair(edit rng, diary.meetings, present, toy) else continue
    occasion = Occasion { day, spot, toy, host, guest }
    diary.meet(occasion, tussle.improvise(edit rng, diary, occasion))
  }
}

pub fn has_elder_left(history: [Meeting], day: Int) -> Bool {
  history.count(meeting => meeting.occasion.day == day and meeting.is_scolding()) >= elder_patience
}

// Bold kittens ask most often. A kitten asks only a cat that it would say yes to itself, though
// any two will drift together at the string.
fn pick_pair(edit rng: Rng, history: [Meeting], present: [Cat], toy: Toy) -> (Cat, Cat)? {
  claim if result is some((host, guest)) {
    host != guest and present.has(host) and present.has(guest)
  }

  pairs = present
    .flat_map(host => present.map(guest => (host, guest)))
    .filter(((host, guest)) => host != guest and (toy == :string or accepts(history, host, guest)))
  pairs.get(try rng.weighted(pairs.map(((host, _)) => F64(host.boldness))))
}
