// Two tabs share one saved season, and neither may undo what was played in the other. The extra
// day's tests of two tabs are in extra_day.tests.
import test_tabs { becomes_true, css, wait }
import ./helpers/readings { goings, homes_found, placement_of }
import ./helpers/saves { saved_season, store }
import ./helpers/visits { open_page, open_season, start_a_rough_day }
import ./rules/carers { foster, haphazard, happy_season }
import ./rules/families { Family }
import ./rules/homes { Homes }
import ./rules/save { Save }
import ./rules/season { Plan, Season }

with test_tabs

test "two tabs share one season" {
  first = start_a_rough_day()
  second = open_page()
  second.click("Start day 2")
  expect becomes_true(1s, () => first.is_visible("Start day 3"))
  expect not first.is_visible("Skip") and second.is_visible("Skip")
}

test "a plan for a day that another tab has already played isn't used" {
  tab = open_page()
  store(tab, Save(foster(0, _ => Plan { playmates: [:dreamer, :runt] }, days: 1)), is_heard: false)
  tab.click("Start day 1")
  expect tab.is_visible("Start day 2") and not tab.is_visible("Skip")
}

test "a day stops if another tab takes in a new litter partway through it" {
  first = start_a_rough_day()
  wait(10s)
  second = open_page()
  second.click("New litter")
  second.click("Start from day 1")
  wait(1s)
  expect first.is_enabled("Dumpling") and first.is_enabled("Start day 1")
  expect first.texts(css(".goals small"))[0] == "0 of 4 moves gentle"
  expect first.browser_messages().is_empty()
}

test "a replay still stops when another tab takes in a new litter" {
  tab = open_season(happy_season())
  tab.click("Diary")
  tab.click("Watch meeting 60 again")
  store(tab, Save(Season(1)))
  wait(1s)
  expect not tab.is_visible("Stop") and tab.is_enabled("Start day 1")
}

test "a question that was left open doesn't wipe the litter that another tab has since fostered" {
  set_time_limit(2m)
  first = open_season(foster(0, haphazard))
  first.click("New litter")

  second = open_page()
  second.click("New litter")
  second.click("Start from day 1")
  for day in 1..=2 {
    second.click("Start day {day}")
    second.click("Skip")
  }

  wait(1s)
  first.click("Start from day 1")
  wait(1s)
  expect saved_season(first)?.plans.size == 2
  expect first.is_visible("Day 3 of 10") and second.is_visible("Day 3 of 10")
  expect first.is_visible("Another tab has moved the season on, so nothing was wiped.")
}

test "a tab that still shows day 1 doesn't wipe a season unasked" {
  tab = open_page()
  finished = foster(0, haphazard)
  store(tab, Save(finished), is_heard: false)
  tab.click("New litter")
  expect saved_season(tab) == finished
  expect tab.is_visible("Adoption day")
}

const pip_placed: List<Text> = ["Going home to the knitter."]
const dropped = "Another tab got there first, so that choice was dropped."

test "a reload and a second tab both show a kitten's home" {
  first = open_season(happy_season())
  first.click("Send Pip to the knitter")
  first.reload()
  second = open_page()
  for tab in [first, second] {
    expect placement_of(tab, :runt) == ["Going home to the knitter.", "Take Pip back"]
  }

  second.click("Take Pip back")
  wait(1s)
  expect homes_found(first) == "Homes found: 0 of 5. These families could take 5."
  expect not second.is_visible(dropped)
}

test "a choice is dropped if another tab has changed the homes, even where both could stand" {
  set_time_limit(2m)
  late = open_season(happy_season())
  newer = Save { ..Save(happy_season()), homes: Homes { runt: Family.knitter } }
  store(late, newer, is_heard: false)
  other = open_page()
  late.click(each("Send Ziggy to the knitter", "Send Brutus to the old hand"))
  wait(1s)
  expect late.is_visible(dropped)
  for tab in [late, other] {
    expect goings(tab) == pip_placed and tab.is_enabled("Take Pip back")
    expect placement_of(tab, :scamp)[0] == "Send Ziggy to"
  }
}

test "taking a kitten back is dropped if another tab has taken in a new litter" {
  tab = open_season(happy_season())
  tab.click("Send Pip to the knitter")
  store(tab, Save(Season(1)), is_heard: false)
  tab.click("Take Pip back")
  expect tab.is_visible(dropped) and tab.is_visible("Day 1 of 10")
  expect saved_season(tab) == Season(1)
}

test "a question that was left open doesn't wipe a home that another tab has since found" {
  first = open_season(happy_season())
  first.click("Try this litter again")
  open_page().click("Send Pip to the knitter")
  wait(1s)
  first.click("Start from day 1")
  expect goings(first) == pip_placed
}

test "a choice stops neither a replay, nor the last day in a tab that's still showing it" {
  set_time_limit(2m)
  watching = open_season(happy_season(days: 9))
  watching.click("Start day 10")
  choosing = open_page()
  choosing.click("Diary")
  choosing.click("Watch meeting 60 again")
  choosing.click("Send Pip to the knitter")
  wait(1s)
  expect choosing.is_visible("Stop") and goings(choosing) == pip_placed
  expect watching.is_visible("Skip") and goings(watching).is_empty()
  watching.click("Skip")
  expect goings(watching) == pip_placed
}
