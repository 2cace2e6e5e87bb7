// The carer's plan for the next day, which isn't saved until that day starts.
import ../rules/cats { Cat, Spot, Toy }
import ../rules/season { Plan, Season, Toys }
import ./game

const first_plan = Plan {
  playmates: [:bully, :bruiser, :scamp],
  toys: Toys { window: :string, rug: :box, door: :tunnel },
}

// This is none until the carer changes something.
var draft: Plan? = none
pub var wants_extra_day = false

pub live plan = @draft else next_plan(game.season)
pub live can_plan = game.scene is :plan
pub live can_start = @can_plan and game.season.allows(@plan)

// The room stays as it was left, but the old cat has to be lured down afresh each day.
fn next_plan(season: Season) -> Plan {
  last = season.plans.last() else return first_plan
  Plan { ..last, playmates: last.playmates.filter(cat => cat != :elder) }
}

pub fn drop_draft() { @draft = none }

pub fn begin_extra_day() {
  @wants_extra_day = true
  drop_draft()
}

pub fn drop_extra_day() { @wants_extra_day = false }

pub fn can_join(cat: Cat) -> Bool {
  @can_plan and (cat != :elder or game.season.sardines_left() > 0)
}

pub fn set_playing(cat: Cat, is_playing: Bool) {
  var playmates = @plan.playmates.filter(other => other != cat)
  if is_playing and can_join(cat) { playmates.push(cat) }
  @draft = Plan { ..@plan, playmates }
}

pub fn toggle(cat: Cat) { set_playing(cat, not @plan.playmates.has(cat)) }

pub fn set_toy(spot: Spot, toy: Toy) {
  var toys = @plan.toys
  toys.put(spot, toy)
  @draft = Plan { ..@plan, toys }
}
