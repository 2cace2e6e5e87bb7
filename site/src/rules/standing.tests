import ./carers { usual_season }

fn after_days(days: Int, is_day_running: Bool, wants_extra_day: Bool) -> Standing {
  standing_of(usual_season(0, days: days), is_day_running, wants_extra_day)
}

test after_days {
  0, false, false  => :planning(1)
  1, true, false   => :running(1)
  9, false, false  => :planning(10)
  10, true, false  => :running(10)
  10, false, false => :adoption_day
  10, false, true  => :planning_extra_day
  11, true, false  => :running_extra_day
  11, false, false => :adoption_day
}
