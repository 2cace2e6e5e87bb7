import ./carers { foster, haphazard, plan_of, usual_plan }

const lesson = plan_of([:bully, :elder], :bare, :bare, :bare)

test "a day takes two different cats" {
  var season = Season(0)
  expect not season.add_day(Plan {})
  expect not season.add_day(Plan { playmates: [:runt, :runt] })
  expect season.add_day(Plan { playmates: [:runt, :elder] })
}

test "the sardines and the days both run out" {
  var season = foster(0, _ => lesson)
  expect season.plans.size == 3 and season.sardines_left() == 0
  for _ in 0..7 { expect season.add_day(usual_plan) }
  expect season.have_families_come() and not season.has_had_extra_day()
  expect not season.add_day(lesson) and season.add_day(usual_plan)
  expect season.have_families_come()
    and season.has_had_extra_day()
    and not season.add_day(usual_plan)
}

test "the extra day leaves the first ten as they were" (litter_number: u8, plan: Plan) {
  var season = foster(litter_number, haphazard)
  before = season.diary().meetings
  _ = season.add_day(plan)
  expect season.diary().meetings.filter(meeting => meeting.occasion.day <= 10) == before
}

test "the old cat leaves after two scoldings, and a kitten can't play alone" {
  meetings = foster(0, _ => lesson).diary().meetings
  expect meetings.map(meeting => meeting.occasion.day) == [1, 1, 2, 2, 3, 3]
  expect meetings.all(meeting => meeting.is_scolding())
}

test "each toy gets two of a day's six meetings" {
  var season = Season(0)
  _ = season.add_day(usual_plan)
  meetings = season.diary().meetings
  for toy in [Toy.string, Toy.box, Toy.tunnel] {
    expect meetings.count(meeting => meeting.occasion.toy == toy) == 2
  }
}

test "a day follows its plan, and leaves the earlier days as they were" (
  litter_number: u8,
  plans: [Plan; 4],
) {
  var season = Season(litter_number)
  for plan in plans {
    before = season.diary().meetings
    if not season.add_day(plan) { continue }
    after = season.diary().meetings
    expect after[..before.size] == before
    for meeting in after[before.size..] {
      Occasion { day, spot, toy, host, guest } = meeting.occasion
      expect day == season.plans.size and toy == plan.toys.at(spot)
      expect plan.playmates.has(host) and plan.playmates.has(guest)
    }
  }
}

test "a saved season with too many sardines in it can't be read" {
  day = `{"playmates":["bully","elder"]}`
  expect json.try_decode<Season>("\{\"plans\":[{day},{day},{day}]}") is not none
  expect json.try_decode<Season>("\{\"plans\":[{day},{day},{day},{day}]}") is none
}

const saved_season = """
  \{"litter_number":4,"plans":[
  \{"playmates":["bully","bruiser","scamp"],"toys":\{"window":"string","rug":"box","door":"tunnel"}},
  \{"playmates":["bully","runt","elder"],"toys":\{"window":"box","rug":"bare","door":"bare"}},
  \{"playmates":["bully","dreamer","runt"],"toys":\{"window":"bare","rug":"string","door":"box"}},
  \{"playmates":["bruiser","scamp","runt"],"toys":\{"window":"box","rug":"box","door":"bare"}}]}
  """

// Only the plans are saved, so if this has to change, everyone's saved season is retold.
test "a season that was saved earlier still tells the same story" {
  season = json.try_decode<Season>(saved_season) else panic("the saved season can't be read")
  story = season.diary().meetings.map(meeting => {
    Occasion { day, toy, host, guest, .. } = meeting.occasion
    "{day} {toy.name}: {host.name} and {guest.name}, {meeting.beats.size} moves, {meeting.ending}"
  })

  expect story == [
    "1 string: scamp and bruiser, 3 moves, too_hard(bruiser, bite)",
    "1 box: scamp and bully, 3 moves, too_hard(bully, kick)",
    "1 tunnel: bruiser and scamp, 4 moves, even",
    "1 string: bully and scamp, 2 moves, too_hard(bully, pounce)",
    "1 box: bully and bruiser, 3 moves, too_hard(bully, bite)",
    "1 tunnel: bruiser and bully, 4 moves, even",
    "2 bare: bully and runt, 2 moves, too_hard(bully, pounce)",
    "2 bare: bully and runt, 2 moves, too_hard(bully, pounce)",
    "2 box: bully and elder, 4 moves, too_hard(bully, kick)",
    "2 bare: bully and runt, 0 moves, declined",
    "2 bare: bully and elder, 4 moves, too_hard(bully, bite)",
    "2 box: bully and runt, 0 moves, declined",
    "3 box: bully and runt, 0 moves, declined",
    "3 bare: bully and dreamer, 4 moves, too_hard(bully, bite)",
    "3 string: dreamer and bully, 3 moves, too_hard(bully, kick)",
    "3 box: bully and dreamer, 0 moves, declined",
    "3 bare: bully and runt, 0 moves, declined",
    "3 string: dreamer and bully, 0 moves, side_by_side",
    "4 box: bruiser and runt, 3 moves, too_hard(bruiser, kick)",
    "4 box: bruiser and scamp, 5 moves, even",
    "4 bare: scamp and bruiser, 5 moves, pinned(bruiser)",
    "4 box: bruiser and runt, 3 moves, too_hard(bruiser, bite)",
    "4 box: bruiser and runt, 0 moves, declined",
    "4 bare: bruiser and scamp, 6 moves, pinned(bruiser)",
  ]
}
