// What a reload keeps, and what becomes of a save that's old, damaged or can't be written.
import json
import test_tabs { BrowserTab, css, wait }
import ../helpers/readings { goings, homes_found, is_on_screen }
import ../helpers/saves { reload_with, reload_with_text, saved_season, saved_text, store_text }
import ../helpers/visits { open_page, open_season, start_a_rough_day }
import ../rules/carers { foster, haphazard, happy_season }
import ../rules/families { Family }
import ../rules/homes { Homes }
import ../rules/save { Save }
import ../rules/season { Season }

with test_tabs

test "reloading partway through a day only skips the show" {
  tab = start_a_rough_day()
  wait(3s)
  tab.reload()
  expect tab.is_visible("Day 2 of 10") and not tab.is_visible("Skip")
  expect tab.texts(css(".news span")) == [
    "Brutus learned a softer pounce and kick.",
    "Ziggy learned a softer bite.",
    "Pip now says no to Brutus and Ziggy.",
  ]
}

test "the season goes on when the browser won't save it" {
  tab = open_page()
  tab.set_storage_full(true)
  for day in 1..=2 {
    tab.click("Start day {day}")
    tab.click("Skip")
  }

  expect tab.is_visible("Day 3 of 10")
}

test "a litter can still be taken in when the browser won't save" {
  tab = start_a_rough_day()
  tab.click("Skip")
  tab.set_storage_full(true)
  tab.click("Start day 2")
  tab.click("New litter")
  tab.click("Start from day 1")
  expect tab.is_enabled("Dumpling") and tab.is_enabled("Start day 1")
}

test "a litter can still be taken in when the save has been damaged meanwhile" {
  tab = open_season(foster(0, haphazard))
  store_text(tab, "junk", is_heard: each(true, false))
  tab.click("New litter")
  tab.click("Start from day 1")
  expect saved_season(tab) == Season(1)
}

const lost_season = "The saved season couldn't be read, so this is a new one."

fn open_damaged(text: Str) -> BrowserTab {
  tab = open_page()
  reload_with_text(tab, text)
  tab
}

test "the carer is told of a season that couldn't be read, until a day is started" {
  tab = open_damaged(each("junk", `{"plans":[{"playmates":["dog"]}]}`))
  expect tab.is_visible("Day 1 of 10") and tab.is_enabled("Brutus")
  expect tab.is_visible(lost_season)

  tab.click("Start day 1")
  expect tab.is_visible("Skip") and not tab.is_visible(lost_season)
  tab.reload()
  expect tab.is_visible("Day 2 of 10") and not tab.is_visible(lost_season)
}

test "a first visit has no lost season to tell of" {
  expect not open_page().is_visible(lost_season)
}

fn save_of_length(days: Size, with_duchess: Size) -> Text {
  plans = List.filled(with_duchess, Text(`{"playmates":["runt","elder"]}`))
    + List.filled(days - with_duchess, Text("\{}"))
  `{"plans":[` + plans.join(",") + "]}"
}

test "every kind of unreadable save is told of, and no readable one" {
  set_time_limit(2m)
  whole = json.encode(foster(2, haphazard))
  unreadable: List<Text> = [
    "",
    "null",
    whole.first_bytes(whole.size - 1),
    `{"plans":[{"playmates":["dog"]}]}`,
    save_of_length(12, 0),
    save_of_length(4, 4),
    save_of_length(11, 4),
  ]
  tab = open_page()
  for text in unreadable + [whole, json.encode(Season(0)), save_of_length(11, 3)] {
    reload_with_text(tab, text)
    expect tab.is_visible(lost_season) == unreadable.has(text)
  }
}

test "word of a lost season stays until another begins, even if that can't be saved" {
  set_time_limit(2m)
  tab = open_damaged("junk")
  tab.click("Pip")
  wait(20s)
  expect tab.is_visible(lost_season)
  tab.reload()
  expect tab.is_visible(lost_season)

  tab.set_storage_full(each(false, true))
  tab.click(each("Start day 1", "New litter"))
  expect not tab.is_visible(lost_season)
}

test "word of a lost season goes from every tab once one of them plays on" {
  first = open_damaged("junk")
  second = open_page()
  expect first.is_visible(lost_season) and second.is_visible(lost_season)
  second.click("Start day 1")
  wait(1s)
  expect first.is_visible("Day 2 of 10") and not first.is_visible(lost_season)
}

test "a season that the page still holds isn't called new when its save is damaged" {
  tab = open_season(foster(0, haphazard))
  store_text(tab, "junk")
  wait(1s)
  expect tab.is_visible("Adoption day") and not tab.is_visible(lost_season)
  tab.reload()
  expect tab.is_visible("Day 1 of 10") and tab.is_visible(lost_season)
}

// A browser keeps its place on the page across a reload, so the top may not be what's on screen.
test "word of a lost season is on the screen, wherever the page has been scrolled to" {
  (width, height) = each((360, 640), (1280, 720))
  tab = open_damaged("junk")
  tab.resize(width, height)
  for _ in 0..2 {
    expect is_on_screen(tab, css("[role=alert]", text: lost_season), (width, height))
    tab.scroll_by(css(".planner"), 0.0, 2000.0)
    wait(1s)
  }

  expect tab.bounding_box(css("h1")).y < 0.0
}

const nobody_placed = "Homes found: 0 of 5. These families could take 5."

test "starting over clears the homes, even for the same ten days" {
  set_time_limit(2m)
  tab = open_season(happy_season())
  tab.click("Send Pip to the knitter")
  tab.click("Try this litter again")
  tab.click("Start from day 1")
  for name in ["Clover", "Pip"] { tab.click(name) }
  tab.type("On the rug", "String")
  tab.type("By the door", "Box")
  for day in 1..=10 {
    tab.click("Start day {day}")
    tab.click("Skip")
  }

  expect saved_season(tab) == happy_season() and homes_found(tab) == nobody_placed
  tab.click("Send Pip to the knitter")
  tab.click("New litter")
  tab.click("Start from day 1")
  expect saved_text(tab) == `{"litter_number":1,"plans":[],"homes":{}}`
}

test "an older save, or one whose homes break a rule, opens with its diary and nobody placed" {
  set_time_limit(2m)
  older = json.encode(happy_season())
  tab = open_page()
  reload_with_text(tab, older)
  tab.click("Diary")
  entries = tab.texts(css(".notebook li"))
  expect entries.size == 60 and homes_found(tab) == nobody_placed

  refused = Homes { bully: Family.knitter, bruiser: Family.dog_walker }
  placed_once = json.encode(Save { ..Save(happy_season()), homes: Homes { runt: Family.knitter } })
  for text in [
    older,
    json.encode(Save { ..Save(happy_season()), homes: refused }),
    // No Save can name a kitten twice.
    placed_once.replace(`"knitter"`, `"knitter","runt":"old_hand"`),
  ] {
    reload_with_text(tab, text)
    tab.click("Diary")
    expect tab.texts(css(".notebook li")) == entries and not tab.is_visible(lost_season)
    expect homes_found(tab) == nobody_placed

    // The next choice stands, and brings none of those homes with it.
    tab.click("Send Pip to the knitter")
    expect goings(tab) == ["Going home to the knitter."]
  }
}

test "a home that was saved before the last day doesn't count once that day is over" {
  tab = open_page()
  reload_with(tab, Save { ..Save(happy_season(days: 9)), homes: Homes { bully: Family.old_hand } })
  expect tab.is_visible("Day 10 of 10")
  tab.click("Start day 10")
  tab.click("Skip")
  expect homes_found(tab) == nobody_placed
  tab.reload()
  expect homes_found(tab) == nobody_placed
}
