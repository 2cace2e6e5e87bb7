// The season that's being played, and the carer's plan for its next day.
import storage
import ./rules/cats { Cat, Spot, Toy }
import ./rules/season { Plan, Season, Toys }

const first_plan = Plan {
  playmates: [:bully, :bruiser, :scamp],
  toys: Toys { window: :string, rug: :box, door: :tunnel },
}

live saved = storage.slot("season", Season(0), on.outside_change: reset_plan())

pub live season = @saved.value
pub live diary = @season.diary()
pub live litter = @diary.litter
pub live day = @season.plans.size + 1

pub var plan = next_plan(@season)

// The room stays as it was left, but the old cat has to be lured down afresh each day.
fn next_plan(season: Season) -> Plan {
  last = season.plans.last() else return first_plan
  Plan { ..last, playmates: last.playmates.filter(cat => cat != :elder) }
}

fn reset_plan() { @plan = next_plan(@season) }

pub fn can_join(cat: Cat) -> Bool { cat != :elder or @season.sardines_left() > 0 }

pub fn set_playing(cat: Cat, is_playing: Bool) {
  @plan.playmates.retain(other => other != cat)
  if is_playing and can_join(cat) { @plan.playmates.push(cat) }
}

pub fn toggle(cat: Cat) { set_playing(cat, not @plan.playmates.has(cat)) }

pub fn set_toy(spot: Spot, toy: Toy) { @plan.toys.put(spot, toy) }

pub fn start_day() {
  chosen = @plan
  if @saved.change(it => it.add_day(chosen)) { reset_plan() }
}
