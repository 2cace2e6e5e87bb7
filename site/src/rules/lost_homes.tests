import ./carers { plan_of, usual_season }
import ./cats { Toy }
import ./homes { Trip }

const string_for_pip = plan_of([:bruiser, :runt], :string, :string, :string)

test "the extra day keeps the homes that were chosen, and there's no day after it" {
  homes = Homes { bully: Family.old_hand, bruiser: Family.dog_walker }
  save = Save { ..Save(usual_season(0)), homes }
  next = with_day(save, string_for_pip) else panic("there's no extra day")
  expect next.homes == homes and next.adoptions().diary.meetings.size == 66
  expect with_day(next, string_for_pip) is none
}

test "a saved home that broke a rule doesn't come true on the extra day" {
  homes = Homes { runt: Family.knitter }
  save = Save { ..Save(usual_season(0)), homes }
  next = with_day(save, string_for_pip) else panic("there's no extra day")
  expect next.homes == Homes {} and Save { ..next, homes }.adoptions().homes == homes
}

// Two kittens spend the extra day together, with the same toy at each spot.
fn after_extra_day(litter_number: Int, chosen: Homes, one: Cat, other: Cat, toy: Toy) -> Homes {
  save = Save { ..Save(usual_season(litter_number)), homes: chosen }
  expect save.adoptions().homes == chosen
  with_day(save, plan_of([one, other], toy, toy, toy))?.homes else panic("there's no extra day")
}

test "the farmhouse's pair comes back if the extra day ends their friendship, and the rest stay" {
  rest = Homes { bully: Family.old_hand, bruiser: Family.dog_walker }
  chosen = Homes { ..rest, scamp: Family.farmhouse, dreamer: Family.farmhouse }
  expect after_extra_day(0, chosen, :scamp, :dreamer, :tunnel) == chosen
  expect after_extra_day(0, chosen, :scamp, :dreamer, :bare) == rest
}

test "the cat lover's kitten comes back if it now says no to a littermate" {
  chosen = Homes { bully: Family.old_hand, runt: Family.cat_lover }
  expect after_extra_day(4, chosen, :bully, :runt, :bare) == Homes { bully: Family.old_hand }
}

test "of two gentle kittens that fall out, the old hand keeps the bigger" {
  chosen = Homes { dreamer: Family.old_hand, runt: Family.old_hand }
  expect after_extra_day(0, chosen, :dreamer, :runt, :bare) == Homes { dreamer: Family.old_hand }
}

test "the old hand keeps a kitten with a hard move, even if it's the smaller" {
  chosen = Homes { bruiser: Family.old_hand, dreamer: Family.old_hand }
  expect after_extra_day(7, chosen, :bruiser, :dreamer, :bare) == Homes { dreamer: Family.old_hand }
}

test "no home is said to be lost before the extra day, or with a family that would still take it" {
  homes_before = Homes { bully: Family.old_hand, bruiser: Family.knitter }
  ten_days = Save { ..Save(usual_season(0)), homes_before }
  expect lost_home(ten_days, :knitter) is none
  next = with_day(ten_days, string_for_pip) else panic("there's no extra day")
  expect lost_home(next, :knitter) is none

  eleven_days = Save { ..Save(usual_season(0, days: 11)), homes_before }
  expect lost_home(eleven_days, :old_hand) is none
}

test "a save with half a pair at the farmhouse doesn't say that the kitten has lost it" {
  season = usual_season(0, days: 11)
  save = Save { ..Save(season), homes_before: Homes { scamp: Family.farmhouse } }
  expect lost_home(save, :farmhouse) is none
}

test "each kitten that the extra day costs its home is told of, with any that it was to live with" {
  set_time_limit(2m)
  save = Save(usual_season(each(0..6)))
  var losses = 0
  for trip in kittens.flat_map(cat => save.adoptions().trips(cat)) {
    first = Save { ..save, homes: save.adoptions().after(trip) else panic("it's on offer") }
    for mate in trip.cat.littermates() {
      homes = first.adoptions().after(Trip { cat: mate, family: :old_hand }) else first.homes
      plan = plan_of([trip.cat, mate], :bare, :bare, :bare)
      next = with_day(Save { ..save, homes }, plan) else panic("there's no extra day")
      for family in Family.all {
        cats = kittens.filter(cat => homes.of(cat) == family).sorted_by(cat => -cat.size)
        came_back = cats.filter(cat => next.homes.of(cat) is none)
        expect lost_home(next, family)
          == if came_back.is_empty() { none } else { some(LostHome { cats, came_back }) }
        losses += came_back.size
      }
    }
  }

  expect losses > 0
}
