// Where a season stands. Watching an old meeting again doesn't move it.
import ./season { Season, days_in_season }

pub const extra_day = days_in_season + 1

// A day is running from when it's started until its last meeting has been shown.
pub type Standing =
  | planning(day: Int)
  | running(day: Int)
  | adoption_day
  | planning_extra_day
  | running_extra_day

// A day is in the season as soon as it starts, so the one that's running is the season's last.
pub fn standing_of(season: Season, is_day_running: Bool, wants_extra_day: Bool) -> Standing {
  started = season.plans.size
  if is_day_running {
    return if season.has_had_extra_day() { :running_extra_day } else { :running(started) }
  }

  if not season.have_families_come() { return :planning(started + 1) }

  if wants_extra_day { :planning_extra_day } else { :adoption_day }
}

// The day that's being planned or is running.
pub fn Standing.day(self) -> Int? {
  match self {
    :planning(day) | :running(day) => day
    :planning_extra_day | :running_extra_day => extra_day
    :adoption_day => none
  }
}

pub fn Standing.is_running(self) -> Bool { self is :running(_) | :running_extra_day }
