// The carer keeps the litter for an eleventh day.
import json
import test_tabs { BrowserTab, css, wait }
import ./helpers/readings {
  calendar, callers, homes_found, is_on_screen, lost_homes, playmates, sketch_of, toys,
}
import ./helpers/saves { saved_text, store }
import ./helpers/visits { leave_pip_waiting, open_adoption_day, open_page, open_season, set_room }
import ./rules/carers { foster, happy_season, usual_plan, usual_season }
import ./rules/cats { Cat, Toy, kittens }
import ./rules/families { Family }
import ./rules/homes { Homes }
import ./rules/save { Save }
import ./rules/season { Plan, Season }

with test_tabs

const four_homes: List<Text> = ["Brutus", "Ziggy and Clover", "Mabel", "Nobody yet"]

// The newest day comes first.
fn diary(tab: BrowserTab) -> List<Text> {
  tab.click("Diary")
  tab.texts(css(".notebook li"))
}

fn knitter_on_pip(tab: BrowserTab) -> Text {
  tab.click("Families")
  tab.texts(css("[data-family=knitter] [data-about=runt] :is(.reason, summary)")).join(" ")
}

fn plan_extra_day(tab: BrowserTab, names: [Text], toy: Toy) {
  tab.click("One more day")
  set_room(tab, names, toy)
}

fn play_extra_day(tab: BrowserTab, names: [Text], toy: Toy) {
  plan_extra_day(tab, names, toy)
  tab.click("Start day 11")
  tab.click("Skip")
}

test "one more day at the string wins Pip the knitter, and the others keep their homes" {
  set_time_limit(2m)
  tab = leave_pip_waiting()
  ten_days = diary(tab)
  expect homes_found(tab) == "Homes found: 4 of 5. These families could take 4."
  expect knitter_on_pip(tab) == "5 of 6" and tab.count(css("[data-sketch]")) == 5

  tab.click("One more day")
  expect calendar(tab) == "Extra day" and tab.count(css("[data-sketch]")) == 0
  expect playmates(tab) == ["Brutus", "Mabel", "Ziggy", "Clover", "Pip"]
  expect toys(tab) == ["string", "box", "tunnel"]

  set_room(tab, ["Mabel", "Pip"], :string)
  tab.click("Start day 11")
  tab.click("Skip")
  expect calendar(tab) == "Adoption day" and callers(tab) == four_homes
  expect diary(tab).size == 66 and diary(tab)[6..] == ten_days
  expect tab.texts(css(".notebook h3"))[0] == "Day 11"
  expect knitter_on_pip(tab) == "Keeps the peace, and shared the string 7 times."
  expect homes_found(tab) == "Homes found: 4 of 5. These families could take 5."
  tab.click("Send Pip to the knitter")
  expect homes_found(tab) == "Every kitten has a home."
  tab.click("Take Pip back")
  expect callers(tab) == four_homes and not tab.is_visible("One more day")
}

test "one more day with Duchess softens Misty, who can then join Thunder" {
  set_time_limit(2m)
  tab = open_adoption_day(2, [
    "Thunder to the old hand",
    "Gale to the runner",
    "Flurry to the farmhouse, with Dewdrop",
  ])
  warning = "Still kicks too hard, as seen in 3 bouts."
  expect tab.is_visible("No family that has room would take Misty.")
  expect sketch_of(tab, :dreamer).has(warning) and tab.is_visible("3 of 5 kittens gentle")

  play_extra_day(tab, ["Misty", "Duchess"], :bare)
  expect not sketch_of(tab, :dreamer).has(warning) and tab.is_visible("4 of 5 kittens gentle")
  expect sketch_of(tab, :dreamer)[1] == "Plays gently now, after a playmate walked out once."
  tab.click("Send Misty to the old hand")
  expect callers(tab)[0] == "Thunder and Misty"
  expect homes_found(tab) == "Every kitten has a home."
}

test "an extra day that doesn't help is still the only one, until the carer starts over" {
  set_time_limit(2m)
  tab = open_adoption_day(1, [
    "Dumpling to the old hand",
    "Crumb to the old hand",
    "Waffle to the farmhouse, with Pickle",
  ])
  play_extra_day(tab, ["Mochi", "Crumb"], :tunnel)
  expect sketch_of(tab, :runt).has("Can't be hurried, and turned down 8 invitations.")
  expect homes_found(tab) == "Homes found: 4 of 5. These families could take 4."
  expect not tab.is_visible("One more day")

  tab.click("Try this litter again")
  tab.click("Start from day 1")
  for name in ["Mochi", "Crumb"] { tab.click(name) }
  for day in 1..=10 {
    tab.click("Start day {day}")
    tab.click("Skip")
  }

  expect tab.is_visible("One more day")
}

test "the day is on offer once day 10 has been shown, while some kitten has no home" {
  set_time_limit(2m)
  tab = open_season(happy_season(days: 9))
  expect not tab.is_visible("One more day") and not tab.is_visible("Never mind")
  tab.click("Start day 10")
  expect calendar(tab) == "Day 10 of 10" and not tab.is_visible("One more day")
  tab.click("Skip")
  for trip in [
    "Brutus to the old hand",
    "Mabel to the dog walker",
    "Ziggy to the farmhouse, with Clover",
    "Pip to the knitter",
  ] {
    expect tab.is_visible("One more day")
    tab.click("Send {trip}")
  }

  expect not tab.is_visible("One more day")
  tab.click("Take Pip back")
  expect tab.is_visible("One more day")
}

test "planning saves nothing, and is dropped by Never mind or a reload" {
  set_time_limit(2m)
  tab = leave_pip_waiting()
  saved = saved_text(tab)
  for is_reloaded in [false, true] {
    plan_extra_day(tab, ["Mabel", "Pip"], :string)
    if is_reloaded { tab.reload() } else { tab.click("Never mind") }
    expect calendar(tab) == "Adoption day" and callers(tab) == four_homes and diary(tab).size == 60
    expect saved_text(tab) == saved

    tab.click("One more day")
    expect playmates(tab).size == 5 and tab.value("On the rug") == "box"
    tab.click("Never mind")
  }
}

test "the planning outlasts a new litter that's canceled, but not one that's taken in" {
  tab = open_adoption_day(0, [])
  for label in ["One more day", "New litter", "Cancel"] { tab.click(label) }
  expect calendar(tab) == "Extra day" and tab.is_enabled("Start day 11")

  for label in ["New litter", "Start from day 1"] { tab.click(label) }
  expect calendar(tab) == "Day 1 of 10" and playmates(tab) == ["Dumpling", "Waffle", "Pickle"]
  expect not tab.is_visible("Never mind")
}

test "the planning is dropped when another tab changes the homes, and doesn't come back with them" {
  set_time_limit(2m)
  first = leave_pip_waiting()
  plan_extra_day(first, ["Mabel", "Pip"], :string)
  second = open_page()
  expect calendar(second) == "Adoption day" and calendar(first) == "Extra day"
  second.click("Take Brutus back")
  wait(1s)
  expect calendar(first) == "Adoption day" and first.is_visible("One more day")
  expect homes_found(first) == "Homes found: 3 of 5. These families could take 4."

  second.click("Send Brutus to the old hand")
  wait(1s)
  expect calendar(first) == "Adoption day" and callers(first) == four_homes
}

test "of two tabs that plan the extra day, only the first to start it plays it" {
  set_time_limit(2m)
  first = leave_pip_waiting()
  plan_extra_day(first, ["Ziggy", "Clover"], :bare)
  play_extra_day(open_page(), ["Mabel", "Pip"], :string)
  wait(1s)
  expect calendar(first) == "Adoption day" and not first.is_visible("One more day")
  expect callers(first) == four_homes and diary(first).size == 66
}

test "the extra day doesn't start over a change that this tab hasn't heard of" {
  set_time_limit(2m)
  ten_days = usual_season(0)
  (newer, shown, focused) = each(
    (
      Save { ..Save(ten_days), homes: Homes { bully: Family.old_hand } },
      "Adoption day",
      "Read their sketches",
    ),
    (Save(usual_season(0, days: 11)), "Adoption day", "Read their sketches"),
    (Save(Season(1)), "Day 1 of 10", "Start day 1"),
  )
  tab = open_season(ten_days)
  plan_extra_day(tab, ["Mabel", "Pip"], :string)
  store(tab, newer, is_heard: false)
  tab.click("Start day 11")
  expect calendar(tab) == shown and not tab.is_visible("Never mind")
  expect saved_text(tab) == json.encode(newer) and tab.is_focused(focused)
}

test "day 11 is told a meeting at a time, and a reload or a second tab only skips the show" {
  set_time_limit(2m)
  tab = leave_pip_waiting()
  plan_extra_day(tab, ["Mabel", "Pip"], :string)
  tab.click("Start day 11")
  wait(1s)
  expect knitter_on_pip(tab) == "5 of 6" and calendar(tab) == "Extra day"
  expect tab.count(css(".placement")) == 0 and not tab.is_visible("Never mind")
  wait(1s)
  expect knitter_on_pip(tab) == "Keeps the peace, and shared the string 6 times."

  second = open_page()
  expect tab.is_visible("Skip")
  tab.reload()
  for each_tab in [tab, second] {
    expect calendar(each_tab) == "Adoption day" and not each_tab.is_visible("One more day")
    expect callers(each_tab) == four_homes and diary(each_tab).size == 66
  }
}

test "opening the planner stops a replay, and a replay doesn't drop the planning" {
  set_time_limit(2m)
  tab = open_adoption_day(0, [])
  tab.click("Diary")
  tab.click("Watch meeting 60 again")
  expect calendar(tab) == "Adoption day"
  plan_extra_day(tab, ["Mabel", "Pip"], :string)
  tab.click("Watch meeting 60 again")
  expect tab.is_disabled("Start day 11")
  tab.click("Stop")
  expect playmates(tab) == ["Mabel", "Pip"] and tab.is_enabled("Start day 11")
}

test "a second Enter on a replay's Stop doesn't spend the extra day" {
  set_time_limit(2m)
  tab = open_adoption_day(0, [])
  tab.click("One more day")
  tab.click("Diary")
  tab.click("Watch meeting 60 again")
  tab.press_in("Stop", "enter")
  wait(150ms)
  tab.press("enter")
  expect tab.is_enabled("Start day 11")
  tab.reload()
  expect diary(tab).size == 60 and tab.is_visible("One more day")
}

test "the extra day can be played when the browser won't save it" {
  tab = open_adoption_day(0, ["Brutus to the old hand"])
  tab.set_storage_full(true)
  play_extra_day(tab, ["Mabel", "Pip"], :string)
  expect homes_found(tab) == "Homes found: 1 of 5. These families could take 5."
  expect not tab.is_visible("One more day")
}

const farmhouse_lost = "After the extra day, the farmhouse would no longer take Ziggy and Clover together, so both came back."
const old_hand_lost = "After the extra day, the old hand would no longer take Brutus and Ziggy together, so Ziggy came back."

// Ziggy ends the day saying no to Brutus.
fn fall_out_at_the_old_hands() -> BrowserTab {
  tab = open_adoption_day(0, ["Brutus to the old hand", "Ziggy to the old hand"])
  play_extra_day(tab, ["Brutus", "Ziggy"], :bare)
  tab
}

test "a pair that falls out loses the farmhouse and nobody else moves, as every tab says" {
  set_time_limit(2m)
  tab = leave_pip_waiting()
  play_extra_day(tab, ["Ziggy", "Clover"], :bare)
  second = open_page()
  for each_tab in [tab, second] {
    expect callers(each_tab) == ["Brutus", "Nobody yet", "Mabel", "Nobody yet"]
    expect lost_homes(each_tab) == [farmhouse_lost]
  }

  tab.click("Send Ziggy to the old hand")
  expect lost_homes(tab).size == 1 and callers(tab)[0] == "Brutus and Ziggy"
}

test "the old hand keeps one of two that fall out, and word of it goes once the other has a home" {
  set_time_limit(2m)
  tab = fall_out_at_the_old_hands()
  expect callers(tab) == ["Brutus", "Nobody yet", "Nobody yet", "Nobody yet"]
  expect lost_homes(tab) == [old_hand_lost]

  tab.click("Send Ziggy to the farmhouse, with Clover")
  tab.click("Take Brutus back")
  expect lost_homes(tab).is_empty()
}

test "word of a lost home stays away after a reload, and returns if the kitten is taken back" {
  set_time_limit(2m)
  tab = fall_out_at_the_old_hands()
  tab.click("Send Ziggy to the farmhouse, with Clover")
  expect lost_homes(tab).is_empty()
  tab.reload()
  expect lost_homes(tab).is_empty()
  tab.click("Take Ziggy and Clover back")
  expect lost_homes(tab) == [old_hand_lost]
}

test "the save keeps the homes from before one was lost, until the carer starts over" {
  set_time_limit(2m)
  tab = fall_out_at_the_old_hands()
  ending = `"homes":{"bully":"old_hand"},"homes_before":{"bully":"old_hand","scamp":"old_hand"}}`
  expect saved_text(tab)?.ends_with(ending) == true
  for label in ["Try this litter again", "Start from day 1"] { tab.click(label) }
  expect saved_text(tab) == `{"litter_number":0,"plans":[],"homes":{}}`
}

test "word of a lost home is of the pair, so it's still true when Ziggy can join Mabel there" {
  set_time_limit(2m)
  tab = fall_out_at_the_old_hands()
  tab.click("Take Brutus back")
  tab.click("Send Mabel to the old hand")
  expect lost_homes(tab) == [old_hand_lost]
  tab.click("Send Ziggy to the old hand")
  expect lost_homes(tab).is_empty() and callers(tab)[0] == "Mabel and Ziggy"
}

test "word of a lost home names the bigger kitten first, even when that's the one who came back" {
  set_time_limit(2m)
  tab = open_adoption_day(5, ["Luna to the old hand", "Comet to the old hand"])
  play_extra_day(tab, ["Comet", "Luna"], :bare)
  for _ in 0..2 {
    expect callers(tab)[0] == "Luna"
    expect lost_homes(tab) == [
      "After the extra day, the old hand would no longer take Comet and Luna together, so Comet came back.",
    ]
    tab.reload()
  }
}

test "word of the lost farmhouse is still true when Ziggy goes there with Mabel" {
  set_time_limit(2m)
  tab = leave_pip_waiting()
  play_extra_day(tab, ["Ziggy", "Clover"], :bare)
  tab.click("Take Mabel back")
  tab.click("Send Ziggy to the farmhouse, with Mabel")
  expect lost_homes(tab) == [farmhouse_lost] and callers(tab)[1] == "Mabel and Ziggy"
}

test "word of a home lost with the cat lover names just its one kitten" {
  set_time_limit(2m)
  tab = open_adoption_day(4, ["Sprout to the cat lover"])
  play_extra_day(tab, ["Bramble", "Sprout"], :bare)
  expect lost_homes(tab) == ["After the extra day, the cat lover would no longer take Sprout."]
}

test "Duchess can come on the extra day only if a sardine is left" {
  visits = each(2, 3)
  tab = open_season(foster(0, season => {
    guests: List<Cat> = if season.plans.size < visits { [:elder] } else { [] }
    Plan { ..usual_plan, playmates: kittens + guests }
  }))

  tab.click("One more day")
  expect tab.is_enabled("Duchess") == (visits == 2)
}

test "the extra day can be planned, dropped and played by keyboard" {
  set_time_limit(2m)
  tab = open_adoption_day(0, [])
  tab.press_in("Read their sketches", "tab")
  for _ in 0..20 {
    if not tab.is_focused("One more day") { tab.press("tab") }
  }

  tab.press("enter")
  tab.press("tab")
  expect tab.is_focused("Never mind")
  tab.press("enter")
  expect tab.is_focused("One more day")

  tab.press("space")
  for _ in 0..2 { tab.press("tab") }
  tab.press("space")
  expect playmates(tab) == ["Mabel", "Ziggy", "Clover", "Pip"]
  tab.press_in("Start day 11", "enter")
  expect tab.is_focused("Pause")
  tab.press_in("Skip", "enter")
  expect tab.is_focused("Read their sketches") and diary(tab).size == 66
}

test "on a small phone, the offer stays in sight, and opens on the calendar and the room" {
  set_time_limit(2m)
  (width, height) = each((320, 568), (360, 700))
  tab = open_adoption_day(0, [])
  tab.resize(width, height)
  tab.click("Send Pip to the old hand")
  for label in ["One more day", "Never mind"] {
    wait(1s)
    expect tab.bounding_box(label).height >= 44.0 and is_on_screen(tab, label, (width, height))
    expect not tab.overflows_horizontally(css("html"))
    expect not tab.overflows_horizontally(css(".stage"))
    if label == "Never mind" { expect is_on_screen(tab, css(".calendar"), (width, height)) }
    tab.click(label)
  }
}
