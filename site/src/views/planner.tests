import test_tabs
import ../visits { open_page, playmates }

with test_tabs

test "a day can't start until two cats are in the playroom" {
  tab = open_page()
  expect playmates(tab) == ["Brutus", "Mabel", "Ziggy"]
  tab.click("Mabel")
  tab.click("Ziggy")
  expect tab.is_disabled("Start day 1")
  tab.click("Pip")
  expect playmates(tab) == ["Brutus", "Pip"] and tab.is_enabled("Start day 1")
}

test "the room is left as it was for the next day, even after a reload" {
  tab = open_page()
  tab.click("Clover")
  tab.type("On the rug", "Nothing")
  tab.click("Start day 1")
  tab.reload()
  expect playmates(tab) == ["Brutus", "Mabel", "Ziggy", "Clover"]
  expect tab.value("On the rug") == "bare" and tab.is_visible("Start day 2")
}

test "the old cat costs a sardine each day, until there are none" {
  tab = open_page()
  for day in 1..=3 {
    expect tab.is_visible((4 - day).with_noun("sardine", "sardines"))
    tab.click("Duchess")
    tab.click("Start day {day}")
    tab.reload()
    expect playmates(tab) == ["Brutus", "Mabel", "Ziggy"]
  }

  expect tab.is_visible("0 sardines") and tab.is_disabled("Duchess")
}
