// Two tabs share one saved season, and neither may undo what was played in the other.
import json
import test_tabs { BrowserTab, wait }
import ./rules/carers { foster, haphazard }
import ./visits { open_page, open_season }

with test_tabs

fn saved_season(tab: BrowserTab) -> Season? {
  json.try_decode<Season>(try tab.stored(:local, "season"))
}

test "a question that was left open doesn't wipe the litter that another tab has since fostered" {
  first = open_season(foster(0, haphazard))
  first.click("New litter")

  second = open_page()
  second.click("New litter")
  second.click("Start from day 1")
  for day in 1..=2 {
    second.click("Start day {day}")
    second.click("Skip")
  }

  wait(1s)
  first.click("Start from day 1")
  wait(1s)
  expect saved_season(first)?.plans.size == 2
  expect first.is_visible("Day 3 of 10") and second.is_visible("Day 3 of 10")
}

test "a tab that still shows day 1 doesn't wipe a season unasked" {
  tab = open_page()
  finished = foster(0, haphazard)
  tab.store(:local, "season", json.encode(finished), is_heard: false)
  tab.click("New litter")
  expect saved_season(tab) == finished
  expect tab.is_visible("Adoption day")
}
