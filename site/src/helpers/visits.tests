// Ways to open the page and play on it.
import test_tabs { BrowserTab, becomes_true, css, open_blank_tab, open_tab }
import ../rules/carers { usual_season }
import ../rules/cats { Spot, Toy }
import ../rules/save { Save }
import ../rules/season { Season }
import ./readings { playmates }
import ./saves { reload_with }

// Every frame is really painted, so the tests ask for only a few each second.
pub fn open_page() -> BrowserTab {
  tab = open_tab("/")
  tab.set_frame_rate(4)
  tab
}

pub fn open_on_phone(width: Int, height: Int) -> BrowserTab {
  tab = open_blank_tab()
  tab.add_touch_screen()
  tab.resize(width, height)
  tab.visit("/")
  tab.set_frame_rate(4)
  tab
}

pub fn open_season(season: Season) -> BrowserTab {
  tab = open_page()
  reload_with(tab, Save(season))
  tab
}

// Lets Pip in with the three biggest. The day then goes like this:
//   1. Ziggy pins Mabel by the box.
//   2. Mabel and Ziggy end even by the tunnel.
//   3. Ziggy pins Pip by the string.
//   4. Brutus kicks Pip too hard.
//   5. Brutus pounces on Pip too hard.
//   6. Ziggy bites Pip too hard.
pub fn start_a_rough_day() -> BrowserTab {
  tab = open_page()
  tab.click("Pip")
  tab.click("Start day 1")
  tab
}

// Opens on adoption day after ten days of string, box and tunnel, and makes these trips.
pub fn open_adoption_day(litter_number: Int, trips: [Str]) -> BrowserTab {
  tab = open_season(usual_season(litter_number))
  for trip in trips { tab.click("Send {trip}") }
  tab
}

// Everyone in litter 0 gets a home but Pip, who has shared the string once too few for the knitter.
pub fn leave_pip_waiting() -> BrowserTab {
  open_adoption_day(0, [
    "Brutus to the old hand",
    "Mabel to the dog walker",
    "Ziggy to the farmhouse, with Clover",
  ])
}

// Every time at which the page shows a day or a replay, and what the carer comes back to.
pub table Show         | days_played: Int | is_replay: Bool | leads_to_planner: Bool {
  first_day            | 0                | false           | true
  ninth_day            | 8                | false           | true
  last_day             | 9                | false           | false
  extra_day            | 10               | false           | false
  morning_replay       | 1                | true            | true
  adoption_replay      | 10               | true            | false
  extra_morning_replay | 10               | true            | true
}

pub fn begin(tab: BrowserTab, show: Show) {
  season = usual_season(0, days: show.days_played)
  reload_with(tab, Save(season))
  if show is :extra_day | :extra_morning_replay { tab.click("One more day") }
  if show.is_replay {
    tab.click("Diary")
    tab.click("Watch meeting {show.days_played * 6} again")
  } else {
    tab.click("Start day {show.days_played + 1}")
  }
}

pub fn way_out(show: Show) -> Str {
  if show.is_replay { "Stop" } else { "Skip" }
}

pub fn watch_to_the_end(tab: BrowserTab) {
  if tab.attribute("Triple speed", "aria-pressed") == "false" { tab.click("Triple speed") }
  expect becomes_true(30s, () => tab.count(css(".bout")) == 0)
}

// Leaves just these cats in the open planner, with the same toy at every spot.
pub fn set_room(tab: BrowserTab, names: [Text], toy: Toy) {
  present = playmates(tab)
  for name in present.filter(name => not names.has(name)) { tab.click(name) }
  for name in names.filter(name => not present.has(name)) { tab.click(name) }
  for spot in Spot.all { tab.type(spot.label, toy.label) }
}
