// The season as the carer sees it, and the choices that move it on. This brings together what's
// saved, what's planned and what's being watched.
import widgets/dialog
import widgets/toasts
import ../rules/cats { Cat, kittens }
import ../rules/homes { Homes, Trip }
import ../rules/lost_homes { with_day }
import ../rules/save { Save }
import ../rules/season { Plan, Season }
import ../rules/standing { standing_of }
import ../scene/playback { Playback }
import ./planning
import ./saving { save_over }
import ./watching

pub live season = saving.save.season.value
pub live whole_diary = @season.diary()
pub live litter = @whole_diary.litter
pub live adoptions = saving.save.adoptions()

pub live standing =
  standing_of(@season, watching.playback?.is_replay == false, planning.wants_extra_day)

pub live can_have_extra_day = @standing == :adoption_day
  and not @season.has_had_extra_day()
  and @adoptions.homes.found() < kittens.size

// The diary as far as the carer has seen it.
live meetings_told =
  watching.playback?.meetings_told(@whole_diary.meetings) else @whole_diary.meetings.size

pub live diary = @whole_diary.first(@meetings_told)

// What the room shows. On adoption day the litter lines up, except during a replay.
pub type Scene = meeting(Playback) | lineup | plan

pub live scene: Scene = match watching.playback {
  some(playback) => :meeting(playback)
  none => if @standing == :adoption_day { :lineup } else { :plan }
}

// Who and what is in the playroom now.
pub live room = match @scene {
  :meeting(playback) => @season.plans[playback.meeting.occasion.day - 1]
  :lineup => Plan {}
  :plan => planning.plan
}

// This runs whenever the save has changed, in this tab or another. A change to the homes alone
// interrupts nothing but the planning of the extra day.
pub fn follow_save(is_same_season: Bool) {
  planning.drop_extra_day()
  if is_same_season { return }

  planning.drop_draft()
  watching.stop()
}

pub fn plan_extra_day() {
  if not @can_have_extra_day { return }

  planning.begin_extra_day()
  watching.stop()
}

// Returns whether there's now a day to watch.
pub fn start_day() -> Bool {
  next = with_day(saving.save, planning.plan) else return false
  at = @whole_diary.meetings.size
  is_added = save_over(saving.save, next)
  end = @whole_diary.meetings.size
  if not is_added or at >= end { return false }

  watching.start(Playback(@whole_diary.meetings, at, end))
  true
}

pub fn replay(at: Int) {
  if @standing.is_running() { return }

  watching.start(Playback(@whole_diary.meetings, at, at + 1, is_replay: true))
}

pub fn send_home(trip: Trip) {
  if @adoptions.after(trip) is some(homes) { save_homes(homes) }
}

pub fn take_back(cat: Cat) { save_homes(@adoptions.homes.without(cat)) }

fn save_homes(homes: Homes) {
  if not save_over(saving.save, Save { ..saving.save, homes }) {
    toasts.show("Another tab got there first, so that choice was dropped.")
  }
}

// Starts a season with this litter, once the carer has agreed to lose the present one. Returns
// false if they'd rather not.
pub fn ask_to_take_in(litter_number: Int) -> Bool {
  seen = saving.save
  is_retry = litter_number == @season.litter_number
  is_sure = @season.plans.is_empty()
    or await dialog.confirm(
      if is_retry { "Try this litter again?" } else { "Take in a new litter?" },
      detail: "The diary will be wiped, and you'll start from day 1.",
      accept: "Start from day 1",
      is_destructive: true,
    )
  if not is_sure { return false }

  if not save_over(seen, Save(Season(litter_number))) {
    toasts.show("Another tab has moved the season on, so nothing was wiped.")
  }

  true
}
