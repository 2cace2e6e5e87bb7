import test_tabs { css }
import ../helpers/readings { callers, goings, homes_found, is_on_screen, placement_of }
import ../helpers/visits { open_adoption_day, open_page, open_season }
import ../rules/carers { happy_season, usual_season }
import ../rules/cats { kittens }

with test_tabs

test "nobody can be sent home until the last meeting has been shown" {
  set_time_limit(2m)
  expect open_page().count(css(".placement, .tally")) == 0

  tab = open_season(happy_season(days: 9))
  tab.click("Start day 10")
  expect tab.count(css(".placement, .tally")) == 0
  tab.click("Skip")
  expect homes_found(tab) == "Homes found: 0 of 5. These families could take 5."
  expect tab.is_enabled("Send Brutus to the old hand")
}

test "all five find a home, and the farmhouse's pair comes back together" {
  tab = open_season(happy_season())
  sketches = tab.texts(css("article :is(.nickname, summary, .home)"))
  tab.click("Send Brutus to the old hand")
  tab.click("Send Ziggy to the farmhouse, with Clover")
  tab.click("Send Mabel to the dog walker")
  expect callers(tab) == ["Brutus", "Ziggy and Clover", "Mabel", "Nobody yet"]
  tab.click("Send Pip to the knitter")
  expect homes_found(tab) == "Every kitten has a home."
  expect goings(tab) == [
    "Going home to the old hand.",
    "Going home to the dog walker.",
    "Going home to the farmhouse, with Clover.",
    "Going home to the farmhouse, with Ziggy.",
    "Going home to the knitter.",
  ]
  expect tab.texts(css("article :is(.nickname, summary, .home)")) == sketches

  tab.click("Take Clover and Ziggy back")
  expect homes_found(tab) == "Homes found: 3 of 5. These families could take 5."
  expect placement_of(tab, :scamp)
    == ["Send Ziggy to", "the old hand", "the farmhouse, with Clover"]
}

test "only some kittens can join the bully at the old hand's" {
  tab = open_season(usual_season(0))
  tab.click("Send Brutus to the old hand")
  expect homes_found(tab) == "Homes found: 1 of 5. These families could take 4."
  expect kittens.filter(cat => placement_of(tab, cat).has("the old hand")) == [:bruiser, :scamp]

  tab.click("Send Mabel to the old hand")
  expect placement_of(tab, :bully)
    == ["Going home to the old hand, with Mabel.", "Take Brutus back"]
  tab.click("Take Brutus back")
  expect placement_of(tab, :bruiser) == ["Going home to the old hand.", "Take Mabel back"]
}

test "a choice can shut a littermate out, and the most that could be placed stays the same" {
  tab = open_season(usual_season(1))
  tab.click("Families")
  expect tab.texts(css("[data-family=runner] [data-about=bruiser] summary"))
    == ["Loves a run, and tore through the tunnel in 5 chases."]
  expect tab.texts(css("[data-family=farmhouse] li > strong")) == ["Waffle with Pickle"]
  expect placement_of(tab, :scamp)
    == ["Send Pickle to", "the old hand", "the farmhouse, with Waffle", "the runner"]

  tab.click("Send Waffle to the runner")
  expect placement_of(tab, :scamp) == ["Send Pickle to", "the old hand"]
  tab.click("Send Dumpling to the old hand")
  tab.click("Send Crumb to the old hand")
  expect homes_found(tab) == "Homes found: 3 of 5. These families could take 4."

  tab.click("Take Waffle back")
  tab.click("Send Waffle to the farmhouse, with Pickle")
  expect homes_found(tab) == "Homes found: 4 of 5. These families could take 4."
  expect placement_of(tab, :dreamer) == ["No family that has room would take Mochi."]
}

test "whether any family would take a kitten goes by the homes as they stand" {
  tab = open_adoption_day(1, [
    "Waffle to the runner",
    "Dumpling to the old hand",
    "Crumb to the old hand",
  ])
  expect placement_of(tab, :scamp) == ["No family that has room would take Pickle."]
  tab.click("Take Waffle back")
  expect placement_of(tab, :scamp) == ["Send Pickle to", "the farmhouse, with Waffle", "the runner"]
}

test "the old hand takes either of two kittens with hard moves, and not both" {
  tab = open_season(usual_season(2))
  expect homes_found(tab) == "Homes found: 0 of 5. These families could take 4."
  expect placement_of(tab, :dreamer) == ["Send Misty to", "the old hand"]
  tab.click("Send Thunder to the old hand")
  expect placement_of(tab, :dreamer) == ["No family that has room would take Misty."]
}

test "the focus stays with a kitten as it's sent home and taken back by the keyboard" {
  tab = open_season(happy_season())
  tab.press_in("Send Pip to the old hand", "tab")
  expect tab.is_focused("Send Pip to the knitter")
  tab.press("enter")
  expect tab.is_focused("Take Pip back")
  tab.press("space")
  expect tab.is_focused("Send Pip to the old hand")
  expect homes_found(tab) == "Homes found: 0 of 5. These families could take 5."
}

// The tab's own double click is over before the page is drawn again, so it can't show this.
test "the second click of a double click makes no choice" {
  var is_chosen = false
  choose(PointerEvent { click_count: 2 }, :runt, () => is_chosen = true)
  expect not is_chosen
}

test "on a small phone, the count stays in sight and the buttons are big enough to tap" {
  tab = open_season(usual_season(4))
  tab.resize(360, 700)
  tab.click("Send Sprout to the cat lover")
  expect homes_found(tab) == "Homes found: 1 of 5. These families could take 4."
  for target in [css(".tally"), "Take Sprout back"] { expect is_on_screen(tab, target, (360, 700)) }
  count = tab.bounding_box(css(".tally"))
  expect count.y + count.height <= tab.bounding_box("Take Sprout back").y
  expect tab.bounding_boxes(css(".placement button")).all(box => box.height >= 44.0)
  for part in ["html", ".callers", "[data-sketch=runt]"] {
    expect not tab.overflows_horizontally(css(part))
  }
}
