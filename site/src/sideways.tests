// On a phone that's held sideways, the room and its commentary share the screen.
import test_tabs { BrowserTab, css, wait }
import ./helpers/readings { is_on_screen }
import ./helpers/visits { Show, begin, open_on_phone, watch_to_the_end, way_out }

with test_tabs

test "the room is in sight with the commentary and Skip, and then with the news" {
  set_time_limit(2m)
  (width, height) = each((844, 390), (667, 331))
  tab = open_on_phone(width, height)
  tab.click("Start day 1")
  for target in [css("#playroom"), css(".bout"), "Skip"] {
    expect is_on_screen(tab, target, (width, height))
  }

  watch_to_the_end(tab)
  for target in [css("#playroom"), css(".news")] {
    expect is_on_screen(tab, target, (width, height))
  }

  expect tab.texts(css(".news")) == [
    "Day 1: Brutus learned a softer pounce and kick. Mabel learned a softer pin. Ziggy now says no to Brutus.",
  ]
}

fn expect_all_in_sight(tab: BrowserTab, screen: (Int, Int)) {
  for part in ["#playroom", ".commentary", ".commentary > :first-child"] {
    expect is_on_screen(tab, css(part), screen)
  }

  room = tab.bounding_box(css("#playroom"))
  expect (room.width - room.height * 16.0 / 9.0).abs() < 1.0 and room.height > F64(screen.1) / 2.0
  expect not tab.overflows_horizontally(css(".stage"))
}

test "the whole room and the commentary stay in sight through any day or replay, and at its end" {
  set_time_limit(2m)
  show = each(Show.all)
  tab = open_on_phone(568, 320)
  begin(tab, show)
  tab.click("Triple speed")
  while tab.count(css(".bout")) > 0 {
    expect_all_in_sight(tab, (568, 320))
    wait(750ms)
  }

  expect_all_in_sight(tab, (568, 320))
}

test "they're in sight on any sideways phone when a day or a replay is cut short" {
  set_time_limit(2m)
  (width, height) = each((640, 360), (667, 331), (932, 430))
  tab = open_on_phone(width, height)
  for show in Show.all {
    begin(tab, show)
    wait(750ms)
    expect_all_in_sight(tab, (width, height))
    tab.tap(way_out(show))
    expect tab.count(css(".bout")) == 0
    expect_all_in_sight(tab, (width, height))
  }
}

test "they come into sight if the phone is turned while a day is shown" {
  tab = open_on_phone(390, 844)
  tab.click("Start day 1")
  tab.resize(844, 390)
  wait(500ms)
  expect_all_in_sight(tab, (844, 390))
}
