import test_tabs { becomes_true, css, wait }
import ./helpers/readings { caption, playmates, toys }
import ./helpers/visits { leave_pip_waiting, open_page, open_season, start_a_rough_day }
import ./rules/carers { foster, happy_season, thoughtful }
import ./rules/season { Season }

with test_tabs

test "the day's news and the next day's outlook follow what happened" {
  tab = start_a_rough_day()
  expect tab.is_visible("Day 1 of 10")
  tab.click("Skip")
  expect tab.is_visible("Day 2 of 10") and tab.count(css(".calendar .past")) == 1
  expect tab.texts(css(".news span")) == [
    "Brutus learned a softer pounce and kick.",
    "Ziggy learned a softer bite.",
    "Pip now says no to Brutus and Ziggy.",
  ]
  expect tab.texts(css(".outlook .bad")) == ["Pip says no to Brutus and Ziggy."]
  for name in ["Pip", "Ziggy", "Mabel"] { tab.click(name) }
  expect tab.texts(css(".outlook span")) == ["It takes two to play. Choose more cats."]
}

test "the first day goes as README.md shows it" {
  tab = open_page()
  expect playmates(tab) == ["Brutus", "Mabel", "Ziggy"] and toys(tab) == ["string", "box", "tunnel"]
  tab.click("Start day 1")
  expect caption(tab) == "Ziggy asks Brutus to play by the box."
  ending = "Brutus kicks too hard, and Ziggy squeaks and quits. Brutus's kick softens from 5 to 4."
  expect becomes_true(6s, () => caption(tab) == ending)
  tab.click("Skip")
  expect tab.texts(css(".news")) == [
    "Day 1: Brutus learned a softer pounce and kick. Mabel learned a softer pin. Ziggy now says no to Brutus.",
  ]
  tab.click("Diary")
  expect tab.count(css(".entries li")) == 6
}

test "the first plan, left alone for two days, softens Brutus and puts Mabel off" {
  tab = open_page()
  for day in 1..=2 {
    tab.click("Start day {day}")
    tab.click("Skip")
  }

  expect tab.texts(css(".news"))
    == ["Day 2: Brutus learned a softer pin. Mabel now says no to Brutus."]
}

test "a new litter has to be confirmed, and stops the day that's running" {
  tab = start_a_rough_day()
  tab.click("New litter")
  tab.click("Cancel")
  expect tab.is_visible("Skip")
  tab.click("New litter")
  tab.click("Start from day 1")
  expect not tab.is_visible("Skip") and tab.is_enabled("Start day 1")
  expect playmates(tab) == ["Dumpling", "Waffle", "Pickle"]
}

test "the help opens and closes" {
  tab = open_page()
  tab.click("How it works")
  expect tab.texts(css("dialog li b")) == ["+2", "+1", "+1", "0", "−1", "−2"]
  expect tab.is_visible("Finding each kitten a family") and tab.is_visible("The extra day")
  tab.click("Got it")
  expect tab.count(css("dialog")) == 0
}

test "the sound is off until it's asked for, and a bout plays through with it on" {
  tab = start_a_rough_day()
  expect tab.attribute("Sound", "aria-pressed") == "false"
  tab.click("Sound")
  wait(10s)
  expect tab.attribute("Sound", "aria-pressed") == "true" and tab.browser_messages().is_empty()
}

test "every screen fits a small phone" {
  set_time_limit(2m)
  for season in [Season(1), foster(1, thoughtful)] {
    tab = open_season(season)
    tab.resize(360, 700)
    for section in ["Manners", "Friendships", "Families", "Diary"] {
      tab.click(section)
      expect not tab.overflows_horizontally(css("html"))
      expect not tab.overflows_horizontally(css("[role=tabpanel]"))
    }

    expect not tab.overflows_horizontally(css(".stage"))
    tab.close()
  }
}

test "no run of random clicks breaks the page" {
  set_time_limit(2m)
  tab = start_a_rough_day()
  tab.run_random_steps(80)
  expect tab.is_visible("Rough and Tumble")
}

test "no run of random clicks breaks adoption day" {
  set_time_limit(2m)
  tab = open_season(happy_season())
  tab.click("Families")
  tab.run_random_steps(40)
  expect tab.is_visible("Rough and Tumble")
}

test "no run of random clicks breaks the extra day" {
  set_time_limit(2m)
  tab = leave_pip_waiting()
  tab.click("One more day")
  tab.run_random_steps(40)
  expect tab.is_visible("Rough and Tumble")
}
