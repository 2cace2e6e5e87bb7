// On a phone that's held sideways, the room and its commentary share the screen.
import test_tabs { BrowserTab, css }
import ./visits { open_on_phone, watch_to_the_end }

with test_tabs

fn is_in_sight(tab: BrowserTab, target: Str, height: Int) -> Bool {
  box = tab.bounding_box(target)
  box.y > -1.0 and box.y + box.height < F64(height) + 1.0
}

test "the room is in sight with the commentary and Skip, and then with the news" {
  set_time_limit(2m)
  (width, height) = each((844, 390), (667, 331))
  tab = open_on_phone(width, height)
  tab.click("Start day 1")
  for target in [css("#playroom"), css(".bout"), "Skip"] { expect is_in_sight(tab, target, height) }

  watch_to_the_end(tab)
  for target in [css("#playroom"), css(".news")] { expect is_in_sight(tab, target, height) }
  expect tab.texts(css(".news")) == [
    "Day 1: Brutus learned a softer pounce and kick. Mabel learned a softer pin. Ziggy now says no to Brutus.",
  ]
}
