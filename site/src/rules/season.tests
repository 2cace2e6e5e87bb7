import ./carers { foster, plan_of }
import ./cats { kittens }

const everyone = plan_of(kittens, :string, :box, :tunnel)
const lesson = plan_of([:bully, :elder], :bare, :bare, :bare)

test "a day takes two different cats" {
  var season = Season(0)
  expect not season.add_day(Plan {})
  expect not season.add_day(Plan { playmates: [:runt, :runt] })
  expect season.add_day(Plan { playmates: [:runt, :elder] })
}

test "the sardines and the days both run out" {
  var season = foster(0, _ => lesson)
  expect season.plans.size == 3 and season.sardines_left() == 0
  for _ in 0..7 { expect season.add_day(everyone) }
  expect season.is_over() and not season.add_day(everyone)
}

test "the old cat leaves after two scoldings, and a kitten can't play alone" {
  meetings = foster(0, _ => lesson).diary().meetings
  expect meetings.map(meeting => meeting.occasion.day) == [1, 1, 2, 2, 3, 3]
  expect meetings.all(meeting => meeting.is_scolding())
}

test "each toy gets two of a day's six meetings" {
  var season = Season(0)
  _ = season.add_day(everyone)
  meetings = season.diary().meetings
  for toy in [Toy.string, Toy.box, Toy.tunnel] {
    expect meetings.count(meeting => meeting.occasion.toy == toy) == 2
  }
}

test "a day follows its plan, and leaves the earlier days as they were" (
  litter_number: u8,
  plans: [Plan; 4],
) {
  var season = Season(litter_number)
  for plan in plans {
    before = season.diary().meetings
    if not season.add_day(plan) { continue }
    after = season.diary().meetings
    expect after[..before.size] == before
    for meeting in after[before.size..] {
      Occasion { day, spot, toy, host, guest } = meeting.occasion
      expect day == season.plans.size and toy == plan.toys.at(spot)
      expect plan.playmates.has(host) and plan.playmates.has(guest)
    }
  }
}

test "a saved season with too many sardines in it can't be read" {
  day = `{"playmates":["bully","elder"]}`
  expect json.try_decode<Season>("\{\"plans\":[{day},{day},{day}]}") is not none
  expect json.try_decode<Season>("\{\"plans\":[{day},{day},{day},{day}]}") is none
}
