import test_tabs { BoundingBox, BrowserTab, css }
import ../helpers/readings { playmates }
import ../helpers/saves { reload_with }
import ../helpers/visits { open_on_phone, open_page, open_season }
import ../rules/save { Save }
import ../rules/season { Season }

with test_tabs

test "a day can't start until two cats are in the playroom" {
  tab = open_page()
  expect playmates(tab) == ["Brutus", "Mabel", "Ziggy"]
  tab.click("Mabel")
  tab.click("Ziggy")
  expect tab.is_disabled("Start day 1")
  tab.click("Pip")
  expect playmates(tab) == ["Brutus", "Pip"] and tab.is_enabled("Start day 1")
}

test "the room is left as it was for the next day, even after a reload" {
  tab = open_page()
  tab.click("Clover")
  tab.type("On the rug", "Nothing")
  tab.click("Start day 1")
  tab.reload()
  expect playmates(tab) == ["Brutus", "Mabel", "Ziggy", "Clover"]
  expect tab.value("On the rug") == "bare" and tab.is_visible("Start day 2")
}

test "the old cat costs a sardine each day, until there are none" {
  tab = open_page()
  for day in 1..=3 {
    expect tab.is_visible((4 - day).with_noun("sardine", "sardines"))
    tab.click("Duchess")
    tab.click("Start day {day}")
    tab.reload()
    expect playmates(tab) == ["Brutus", "Mabel", "Ziggy"]
  }

  expect tab.is_visible("0 sardines") and tab.is_disabled("Duchess")
}

fn is_inside(inner: BoundingBox, outer: BoundingBox) -> Bool {
  outer.x <= inner.x
    and inner.x + inner.width <= outer.x + outer.width
    and outer.y <= inner.y
    and inner.y + inner.height <= outer.y + outer.height
}

fn expect_playmates_to_fit(tab: BrowserTab) {
  buttons = tab.bounding_boxes(css(".playmate"))
  parts = tab.bounding_boxes(css(".playmate :is(.portrait, strong, small)"))
  expect buttons.size == 6 and parts.size == 18
  for i, part in parts { expect is_inside(part, buttons[i / 3]) }
  expect not tab.overflows_horizontally(
    css(".stage, .playmates, .playmate, .playmate :is(strong, small)")
  )
}

test "Dumpling's litter fits its buttons" {
  set_time_limit(2m)
  tab = open_season(Season(1))
  for width in [320, 441, 801, 1080, 1081, 1133, 1194, 1280] {
    tab.resize(width, 800)
    expect_playmates_to_fit(tab)
  }
}

// There are six sets of names, and a touch screen has larger type. Every litter tries the widths at
// which the layout changes, and they share out the rest.
test "every litter fits its buttons at any width, with a mouse or a touch screen" {
  set_time_limit(2m)
  (litter_number, is_touch) = (each(0..6), each(false, true))
  tab = if is_touch { open_on_phone(1280, 800) } else { open_page() }
  reload_with(tab, Save(Season(litter_number)))
  var widths: List<Int> = [
    320, 438, 439, 440, 441, 640, 641, 800, 801, 815, 847, 1080, 1081, 1231, 1263, 1920,
  ]
  for width in 330 + 10 * litter_number..1300 by 60 { widths.push(width) }
  for width in widths {
    tab.resize(width, 800)
    expect_playmates_to_fit(tab)
  }
}
