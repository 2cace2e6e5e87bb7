// Two tabs share one saved season, and neither may undo what was played in the other.
import json
import test_tabs { BrowserTab, css, wait }
import ./rules/carers { foster, haphazard }
import ./visits { open_page, open_season, start_a_rough_day }

with test_tabs

fn saved_season(tab: BrowserTab) -> Season? {
  json.try_decode<Season>(try tab.stored(:local, "season"))
}

test "a question that was left open doesn't wipe the litter that another tab has since fostered" {
  set_time_limit(2m)
  first = open_season(foster(0, haphazard))
  first.click("New litter")

  second = open_page()
  second.click("New litter")
  second.click("Start from day 1")
  for day in 1..=2 {
    second.click("Start day {day}")
    second.click("Skip")
  }

  wait(1s)
  first.click("Start from day 1")
  wait(1s)
  expect saved_season(first)?.plans.size == 2
  expect first.is_visible("Day 3 of 10") and second.is_visible("Day 3 of 10")
  expect first.is_visible("Another tab has moved the season on, so nothing was wiped.")
}

test "a tab that still shows day 1 doesn't wipe a season unasked" {
  tab = open_page()
  finished = foster(0, haphazard)
  tab.store(:local, "season", json.encode(finished), is_heard: false)
  tab.click("New litter")
  expect saved_season(tab) == finished
  expect tab.is_visible("Adoption day")
}

test "a litter can still be taken in when the browser won't save" {
  tab = start_a_rough_day()
  tab.click("Skip")
  tab.set_storage_full(true)
  tab.click("Start day 2")
  tab.click("New litter")
  tab.click("Start from day 1")
  expect tab.is_enabled("Dumpling") and tab.is_enabled("Start day 1")
}

test "a litter can still be taken in when the save has been damaged meanwhile" {
  tab = open_season(foster(0, haphazard))
  tab.store(:local, "season", "junk", is_heard: each(true, false))
  tab.click("New litter")
  tab.click("Start from day 1")
  expect saved_season(tab) == Season(1)
}

const lost_season = "The saved season couldn't be read, so this is a new one."

fn open_damaged(text: Str) -> BrowserTab {
  tab = open_page()
  tab.store(:local, "season", text)
  tab.reload()
  tab
}

test "the carer is told of a season that couldn't be read, until a day is started" {
  tab = open_damaged("junk")
  expect tab.is_visible("Day 1 of 10") and tab.is_enabled("Brutus")
  expect tab.is_visible(lost_season)

  tab.click("Start day 1")
  expect not tab.is_visible(lost_season)
  tab.reload()
  expect tab.is_visible("Day 2 of 10") and not tab.is_visible(lost_season)
}

test "a first visit has no lost season to tell of" {
  expect not open_page().is_visible(lost_season)
}

test "every kind of unreadable save is told of, and no readable one" {
  set_time_limit(2m)
  whole = json.encode(foster(2, haphazard))
  with_duchess = `{"playmates":["runt","elder"]}`
  unreadable: List<Text> = [
    "",
    "null",
    whole.first_bytes(whole.size - 1),
    `{"plans":[{"playmates":["dog"]}]}`,
    `{"plans":[` + List.filled(11, Text("\{}")).join(",") + "]}",
    `{"plans":[` + List.filled(4, Text(with_duchess)).join(",") + "]}",
  ]
  tab = open_page()
  for text in unreadable + [whole, json.encode(Season(0))] {
    tab.store(:local, "season", text)
    tab.reload()
    expect tab.is_visible(lost_season) == unreadable.has(text)
  }
}

test "word of a lost season stays until another begins, even if that can't be saved" {
  set_time_limit(2m)
  tab = open_damaged("junk")
  tab.click("Pip")
  wait(20s)
  expect tab.is_visible(lost_season)
  tab.reload()
  expect tab.is_visible(lost_season)

  tab.set_storage_full(each(false, true))
  tab.click(each("Start day 1", "New litter"))
  expect not tab.is_visible(lost_season)
}

test "word of a lost season goes from every tab once one of them plays on" {
  first = open_damaged("junk")
  second = open_page()
  expect first.is_visible(lost_season) and second.is_visible(lost_season)
  second.click("Start day 1")
  wait(1s)
  expect first.is_visible("Day 2 of 10") and not first.is_visible(lost_season)
}

test "a season that the page still holds isn't called new when its save is damaged" {
  tab = open_season(foster(0, haphazard))
  tab.store(:local, "season", "junk")
  wait(1s)
  expect tab.is_visible("Adoption day") and not tab.is_visible(lost_season)
  tab.reload()
  expect tab.is_visible("Day 1 of 10") and tab.is_visible(lost_season)
}

// A browser keeps its place on the page across a reload, so the top may not be what's on screen.
test "word of a lost season is on the screen, wherever the page has been scrolled to" {
  (width, height) = each((360, 640), (1280, 720))
  tab = open_damaged("junk")
  tab.resize(width, height)
  for _ in 0..2 {
    box = tab.bounding_box(css("[role=alert]", text: lost_season))
    expect box.x >= 0.0 and box.x + box.width <= F64(width)
    expect box.y >= 0.0 and box.y + box.height <= F64(height)
    tab.scroll_by(css(".planner"), 0.0, 2000.0)
    wait(1s)
  }

  expect tab.bounding_box(css("h1")).y < 0.0
}
