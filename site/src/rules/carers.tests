// Ways of fostering a litter, for tests that need a whole season.
import random
import ./cats { Cat, Toy, contact_moves, gentle, kittens }
import ./goals { friendship }
import ./season { Plan, Season, Toys, days_in_season }
import ./trust { trust }

pub fn plan_of(take playmates: List<Cat>, window: Toy, rug: Toy, door: Toy) -> Plan {
  Plan { playmates, toys: Toys { window, rug, door } }
}

pub fn foster(
  litter_number: Int,
  choose: fn(Season) -> Plan,
  days: Int = days_in_season,
) -> Season {
  var season = Season(litter_number)
  for _ in 0..days { _ = season.add_day(choose(season)) }
  season
}

// All five kittens play, with the toys that a first visit sets out.
pub const usual_plan = plan_of(kittens, :string, :box, :tunnel)

pub fn usual_season(litter_number: Int, days: Int = days_in_season) -> Season {
  foster(litter_number, _ => usual_plan, days: days)
}

// After ten days of this, the families could take all five of litter 0.
pub fn happy_season(days: Int = days_in_season) -> Season {
  foster(0, _ => plan_of(kittens, :string, :string, :box), days: days)
}

// Starts the bully on sturdy playmates, has the old cat and the dreamer finish the job, and then
// brings the runt in with tunnels to escape through.
pub fn thoughtful(season: Season) -> Plan {
  diary = season.diary()
  day = season.plans.size + 1
  rough = kittens.filter(cat => not diary.is_gentle(cat))
  if day <= 2 {
    return plan_of([:bully, :bruiser, :scamp], :string, :bare, :string)
  }

  if not rough.is_empty() and day <= 8 {
    teacher = if day > 3 and season.sardines_left() > 0 { Cat.elder } else { Cat.dreamer }
    return plan_of(rough[..min(2, rough.size)] + [teacher, Cat.dreamer], :string, :string, :string)
  }

  strangers = Cat.runt.littermates().filter(cat => trust(diary.meetings, :runt, cat) < friendship)
  guests = if strangers.is_empty() { rough + [Cat.dreamer] } else { strangers }
  plan_of([Cat.runt] + guests[..min(2, guests.size)], :tunnel, :tunnel, :tunnel)
}

// Draws each day's playmates and toys by lot. The same season always gets the same plan.
pub fn haphazard(season: Season) -> Plan {
  var rng = random.stream(season.litter_number, days_in_season + season.plans.size)
  candidates = if season.sardines_left() > 0 { kittens + [Cat.elder] } else { kittens }
  playmates = rng.sample(candidates, rng.between(2, 5))
  toys = List.filled_by(3, _ => Toy.all[rng.below(Toy.all.size)])
  plan_of(playmates, toys[0], toys[1], toys[2])
}
