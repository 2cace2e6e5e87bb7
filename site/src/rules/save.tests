import ./carers { foster, happy_season, plan_of, usual_season }
import ./cats { kittens }
import ./homes { Trip }

test "a save reads back as it was written" (homes: Homes, homes_before: Homes?) {
  save = Save {
    ..Save(foster(3, _ => plan_of(kittens, :string, :box, :bare))),
    homes,
    homes_before,
  }

  expect read_save(json.encode(save)) == save
}

test "a save from before there were families has its season, and no homes" {
  season = happy_season()
  expect read_save(json.encode(season)) == Save(season)
}

const string_for_pip = plan_of([:bruiser, :runt], :string, :string, :string)

test "the extra day keeps the homes that were chosen, and there's no day after it" {
  homes = Homes { bully: Family.old_hand, bruiser: Family.dog_walker }
  save = Save { ..Save(usual_season(0)), homes }
  next = save.with_day(string_for_pip) else panic("there's no extra day")
  expect next.homes == homes and next.adoptions().diary.meetings.size == 66
  expect next.with_day(string_for_pip) is none
}

test "a saved home that broke a rule doesn't come true on the extra day" {
  homes = Homes { runt: Family.knitter }
  save = Save { ..Save(usual_season(0)), homes }
  next = save.with_day(string_for_pip) else panic("there's no extra day")
  expect next.homes == Homes {} and Save { ..next, homes }.adoptions().homes == homes
}

test "nobody is said to be turned away before the extra day, or by a family that would take it" {
  homes_before = Homes { bully: Family.old_hand, bruiser: Family.knitter }
  ten_days = Save { ..Save(usual_season(0)), homes_before }
  expect ten_days.rejection(:knitter) is none
  next = ten_days.with_day(string_for_pip) else panic("there's no extra day")
  expect next.rejection(:knitter) is none

  eleven_days = Save { ..Save(usual_season(0, days: 11)), homes_before }
  expect eleven_days.rejection(:old_hand) is none
}

test "a save with half a pair at the farmhouse doesn't warn that kitten off it" {
  season = usual_season(0, days: 11)
  expect Save { ..Save(season), homes_before: Homes { scamp: Family.farmhouse } }.rejection(
    :farmhouse
  ) is none
}

test "each kitten that the extra day costs its home is told of, with any that it was to live with" {
  set_time_limit(2m)
  save = Save(usual_season(each(0..6)))
  var losses = 0
  for trip in kittens.flat_map(cat => save.adoptions().trips(cat)) {
    first = Save { ..save, homes: save.adoptions().after(trip) else panic("it's on offer") }
    for mate in trip.cat.littermates() {
      homes = first.adoptions().after(Trip { cat: mate, family: :old_hand }) else first.homes
      plan = plan_of([trip.cat, mate], :bare, :bare, :bare)
      next = Save { ..save, homes }.with_day(plan) else panic("there's no extra day")
      for family in Family.all {
        cats = kittens.filter(cat => homes.of(cat) == family).sorted_by(cat => -cat.size)
        came_back = cats.filter(cat => next.homes.of(cat) is none)
        expect next.rejection(family)
          == if came_back.is_empty() { none } else { some(Rejection { cats, came_back }) }
        losses += came_back.size
      }
    }
  }

  expect losses > 0
}

fn homes_read_from(text: Str) -> Homes? {
  read_save("\{\"litter_number\":1,\"homes\":{text}}")?.homes
}

test "homes that can't be read are dropped, all together, and the season is kept" {
  expect homes_read_from(`{"runt":"knitter"}`) == Homes { runt: Family.knitter }
  text = each(
    `{"runt":"knitter","runt":"old_hand"}`,
    `{"runt":"knitter","elder":"old_hand"}`,
    `{"runt":"knitter","bully":"zoo"}`,
    `{"runt":["knitter","old_hand"]}`,
    `["knitter"]`,
    "null",
    "7",
  )
  expect homes_read_from(text) == Homes {}
}

expect read_save(`{"plans":7,"homes":{}}`) is none
