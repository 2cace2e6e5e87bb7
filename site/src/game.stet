// The season that's being played, the carer's plan for its next day, and what's being shown.
import storage
import widgets/dialog
import widgets/toasts
import ./rules/cats { Cat, Spot, Toy, kittens }
import ./rules/families { Family }
import ./rules/homes { Homes, Trip }
import ./rules/save { Rejection, Save, read_save }
import ./rules/season { Plan, Season, Toys }
import ./rules/standing { standing_of }
import ./scene/playback { Playback }

const first_plan = Plan {
  playmates: [:bully, :bruiser, :scamp],
  toys: Toys { window: :string, rug: :box, door: :tunnel },
}

live saved =
  storage.slot("season", Save(Season(0)), from_text: read_save, on.outside_change: follow_season())

pub live season = @saved.value.season.value
pub live whole_diary = @season.diary()
pub live litter = @whole_diary.litter
pub live adoptions = @saved.value.adoptions()

pub fn rejection(family: Family) -> Rejection? { @saved.value.rejection(family) }

// A damaged save loses nothing while this tab has a season of its own, which it goes on showing.
pub live is_season_lost = @saved.is_unreadable and @saved.found is none

var plan = next_plan(@season)
var wants_extra_day = false

// The save that the plan and the playback belong to.
var followed = @saved.value

pub var playback: Playback? = none
pub var is_paused = false
pub var is_fast = false

// This changes on every frame, so it's kept apart from what the views read.
var seconds_in_phase = 0.0

pub live standing = standing_of(@season, @playback?.is_replay == false, @wants_extra_day)

// What the room shows. On adoption day the litter lines up, except during a replay.
pub type Scene = meeting(Playback) | lineup | plan

pub live scene: Scene = match @playback {
  some(playback) => :meeting(playback)
  none => if @standing == :adoption_day { :lineup } else { :plan }
}

pub live can_have_extra_day = @standing == :adoption_day
  and not @season.has_had_extra_day()
  and @adoptions.homes.found() < kittens.size

// The diary as far as the carer has seen it.
live meetings_told = @playback?.meetings_told(@whole_diary.meetings) else @whole_diary.meetings.size
pub live diary = @whole_diary.first(@meetings_told)

// Who and what is in the playroom now.
pub live room = match @scene {
  :meeting(playback) => @season.plans[playback.meeting.occasion.day - 1]
  :lineup => Plan {}
  :plan => @plan
}

// The room stays as it was left, but the old cat has to be lured down afresh each day.
fn next_plan(season: Season) -> Plan {
  last = season.plans.last() else return first_plan
  Plan { ..last, playmates: last.playmates.filter(cat => cat != :elder) }
}

// A change to the homes alone interrupts nothing but the planning of the extra day.
fn follow_season() {
  if @followed == @saved.value { return }

  is_same_season = @followed.season.value == @season
  @followed = @saved.value
  drop_extra_day()
  if is_same_season { return }

  @plan = next_plan(@season)
  stop_watching()
}

pub fn plan_extra_day() {
  if not @can_have_extra_day { return }

  @wants_extra_day = true
  @plan = next_plan(@season)
  stop_watching()
}

pub fn drop_extra_day() { @wants_extra_day = false }

pub live can_plan = @scene is :plan
pub live can_start = @can_plan and @season.allows(@plan)

pub fn can_join(cat: Cat) -> Bool { @can_plan and (cat != :elder or @season.sardines_left() > 0) }

pub fn set_playing(cat: Cat, is_playing: Bool) {
  @plan.playmates.retain(other => other != cat)
  if is_playing and can_join(cat) { @plan.playmates.push(cat) }
}

pub fn toggle(cat: Cat) { set_playing(cat, not @plan.playmates.has(cat)) }

pub fn set_toy(spot: Spot, toy: Toy) { @plan.toys.put(spot, toy) }

// A choice is about the season and homes that the carer saw, so it's dropped if another tab has
// changed either.
fn save_over(seen: Save, next: Save) -> Bool {
  is_saved = @saved.change(it => {
    if it != seen { return false }
    it = next
    true
  })

  follow_season()
  is_saved
}

// Returns whether there's now a day to watch.
pub fn start_day() -> Bool {
  next = @saved.value.with_day(@plan) else return false
  at = @whole_diary.meetings.size
  is_added = save_over(@saved.value, next)
  end = @whole_diary.meetings.size
  if not is_added or at >= end { return false }

  watch(Playback(@whole_diary.meetings, at, end))
  true
}

pub fn send_home(trip: Trip) {
  if @adoptions.after(trip) is some(homes) { save_homes(homes) }
}

pub fn take_back(cat: Cat) { save_homes(@adoptions.homes.without(cat)) }

fn save_homes(homes: Homes) {
  if not save_over(@saved.value, Save { ..@saved.value, homes }) {
    toasts.show("Another tab got there first, so that choice was dropped.")
  }
}

pub fn replay(at: Int) {
  if not @standing.is_running() {
    watch(Playback(@whole_diary.meetings, at, at + 1, is_replay: true))
  }
}

// Starts a season with this litter, once the carer has agreed to lose the present one. Returns
// false if they'd rather not.
pub fn ask_to_take_in(litter_number: Int) -> Bool {
  seen = @saved.value
  is_retry = litter_number == @season.litter_number
  is_sure = @season.plans.is_empty()
    or await dialog.confirm(
      if is_retry { "Try this litter again?" } else { "Take in a new litter?" },
      detail: "The diary will be wiped, and you'll start from day 1.",
      accept: "Start from day 1",
      is_destructive: true,
    )
  if not is_sure { return false }

  if not save_over(seen, Save(Season(litter_number))) {
    toasts.show("Another tab has moved the season on, so nothing was wiped.")
  }

  true
}

fn watch(take playback: Playback) {
  @playback = playback
  @seconds_in_phase = 0.0
  @is_paused = false
}

pub fn stop_watching() {
  @playback = none
  @is_paused = false
}

pub fn toggle_pause() { @is_paused = not @is_paused }

pub fn toggle_speed() { @is_fast = not @is_fast }

// How much faster than real time the cats move.
pub fn pace() -> F64 {
  if @is_paused { 0.0 } else if @is_fast and @playback is not none { 3.0 } else { 1.0 }
}

pub fn pass_time(seconds: F64) {
  @seconds_in_phase += seconds
  while @playback is some(playback) {
    length = playback.phase_seconds()
    if @seconds_in_phase < length { return }
    @seconds_in_phase -= length
    @playback = playback.next(@whole_diary.meetings)
  }
}

// How far through its phase the playback is, from 0 to 1.
pub fn progress() -> F64 {
  length = @playback?.phase_seconds() else return 0.0
  @seconds_in_phase / length
}
