import test_tabs { becomes_true, css, wait }
import ../helpers/readings { calendar, caption }
import ../helpers/saves { saved_text }
import ../helpers/visits {
  Show, begin, open_page, open_season, start_a_rough_day, watch_to_the_end, way_out,
}
import ../rules/carers { usual_season }

with test_tabs

test "a bout is told a move at a time, and its ending isn't given away" {
  tab = start_a_rough_day()
  expect caption(tab) == "Ziggy asks Mabel to play by the box."
  expect tab.count(css(".chain li")) == 0
  wait(3250ms)
  expect tab.texts(css(".chain li")) == ["Ziggy stalks", "Ziggy pounces 2"]
  expect becomes_true(5s, () => caption(tab) == "Ziggy pins Mabel by the box.")
  expect tab.count(css(".chain .hurts")) == 0
}

test "a squeak marks the move that ended the bout, and says what was learned" {
  tab = start_a_rough_day()
  tab.click("Triple speed")
  expect becomes_true(11s, () => tab.count(css(".caption .good")) == 1)
  expect caption(tab)
    == "Brutus kicks too hard, and Pip squeaks and quits. Brutus's kick softens from 5 to 4."
  expect tab.texts(css(".chain li")) == ["Pip stalks", "Pip pounces 1", "Brutus kicks 5"]
  expect tab.texts(css(".chain .hurts")) == ["Brutus kicks 5"]
  expect becomes_true(7s, () => tab.is_visible("Start day 2"))
}

test "a paused day stands still, and skipping it doesn't leave the next one paused" {
  tab = start_a_rough_day()
  tab.click("Pause")
  wait(4s)
  expect tab.count(css(".chain li")) == 0
  tab.click("Skip")
  expect tab.is_focused(css(".commentary"))
  tab.click("Start day 2")
  expect tab.is_visible("Pause")
  wait(2500ms)
  expect caption(tab) == "Pip turns Ziggy down."
}

test "triple speed outlasts a pause, a day and a replay, but not a reload" {
  tab = open_page()
  for label in ["Start day 1", "Triple speed", "Pause", "Skip", "Start day 2"] { tab.click(label) }
  expect tab.is_visible("Pause") and tab.attribute("Triple speed", "aria-pressed") == "true"
  for label in ["Skip", "Diary", "Watch meeting 1 again"] { tab.click(label) }
  expect tab.is_visible("Stop") and tab.attribute("Triple speed", "aria-pressed") == "true"

  tab.reload()
  tab.click("Start day 3")
  expect tab.attribute("Triple speed", "aria-pressed") == "false"
}

test "pressing a key again after Skip doesn't start the next day, which Tab goes on to" {
  set_time_limit(2m)
  key = each("enter", "space")
  tab = open_page()
  tab.click("Start day 1")
  tab.press_in("Skip", key)
  for delay in [150ms, 5s] {
    wait(delay)
    tab.press(key)
  }

  expect tab.is_visible("Day 2 of 10") and open_page().is_visible("Day 2 of 10")
  tab.press("tab")
  expect tab.is_focused("Brutus")
  tab.press_in("Start day 2", "enter")
  expect tab.is_visible("Skip")
  tab.reload()
  expect tab.is_visible("Day 3 of 10")
}

test "after any Skip or Stop, the same key changes nothing, however soon or late it comes" {
  set_time_limit(2m)
  (show, key) = (each(Show.all), each("enter", "space"))
  tab = open_page()
  begin(tab, show)
  saved = saved_text(tab)
  tab.press_in(way_out(show), key)
  expect tab.count(css(".bout")) == 0

  (shown, room) = (tab.screen(), tab.bounding_box(css("#playroom")))
  for delay in [0ms, 150ms, 2s] {
    wait(delay)
    tab.press(key)
    expect saved_text(tab) == saved and tab.screen() == shown
  }

  if show.leads_to_planner {
    expect tab.is_focused(css(".commentary")) and tab.bounding_box(css("#playroom")) == room
    tab.press("tab")
    expect tab.count(css(".planner :focus")) == 1
  } else {
    expect tab.is_focused("Read their sketches")
  }
}

test "a key that's meant for Skip changes nothing if the day has just ended by itself" {
  set_time_limit(2m)
  tab = start_a_rough_day()
  tab.click("Triple speed")
  tab.focus("Skip")
  watch_to_the_end(tab)
  for key in ["enter", "space"] { tab.press(key) }
  expect tab.is_focused(css(".commentary")) and tab.is_enabled("Start day 2")
}

test "a last day that's watched to its end leaves the focus on the news, and Tab goes on from it" {
  set_time_limit(2m)
  tab = open_season(usual_season(0, days: 9))
  tab.press_in("Start day 10", "enter")
  expect becomes_true(90s, () => calendar(tab) == "Adoption day")
  expect tab.texts(css(":focus")) == ["Day 10: Pip now says no to Mabel."]

  (saved, shown) = (saved_text(tab), tab.screen())
  tab.press("enter")
  expect saved_text(tab) == saved and tab.screen() == shown
  for label in ["Try this litter again", "Read their sketches"] {
    tab.press("tab")
    expect tab.is_focused(label)
  }
}

test "the plan can't be changed while its day is running, and a double click starts one day" {
  tab = open_page()
  tab.double_click("Start day 1")
  expect tab.is_disabled("Pip") and tab.is_disabled("On the rug") and tab.is_disabled("Start day 1")
  tab.click("Skip")
  expect tab.is_enabled("Start day 2") and tab.is_enabled("Pip")
}
