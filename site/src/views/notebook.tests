// The figures here are worked out by hand from the day that start_a_rough_day describes.
import test_tabs { BrowserTab, becomes_true, css, wait }
import ../helpers/visits { open_page, start_a_rough_day }

with test_tabs

fn forces(tab: BrowserTab, cat: Str) -> Text { tab.texts(css("[data-cat={cat}] dd")).join(" ") }

fn dots(tab: BrowserTab, cat: Str) -> List<Int> {
  ["soft", "hard", "shed"].map(kind => tab.count(css("[data-cat={cat}] .{kind}")))
}

test "a move's meter drops when its squeak is seen, and not before" {
  tab = start_a_rough_day()
  expect forces(tab, "bully") == "5 5 5 4" and forces(tab, "scamp") == "2 2 2 4"
  tab.click("Triple speed")
  expect becomes_true(11s, () => tab.count(css(".caption .good")) == 1)
  expect forces(tab, "bully") == "5 5 4 4" and forces(tab, "scamp") == "2 2 2 4"
  tab.click("Skip")
  expect forces(tab, "bully") == "4 5 4 4" and forces(tab, "scamp") == "2 2 2 3"
  expect forces(tab, "bruiser") == "3 4 3 2"
  expect dots(tab, "bully") == [8, 9, 2]
  expect tab.texts(css("[data-cat=scamp] small")) == ["size 3 · squeaks above 3"]
}

test "each square shows how its row's kitten feels about its column's" {
  tab = start_a_rough_day()
  tab.click("Skip")
  tab.click("Friendships")
  squares = tab.texts(css(".feeling b"))
  expect squares[8..12] == ["0", "+3", "0", "+2"]
  expect squares[16..] == ["−4", "0", "−3", "0"]
  expect tab.texts(css(".feeling small"))[16..] == ["no", "yes", "no", "yes"]

  // Ziggy's win over Pip is worth +2, but Pip says no to Ziggy, so they aren't friends.
  expect tab.texts(css(".feeling small"))[8..12] == ["yes", "friend", "yes", "yes"]
  expect tab.count(css(".is-friend")) == 1 and tab.count(css(".is-refusing")) == 2

  tab.click(css("[title='Pip about Ziggy']"))
  expect tab.is_visible("What Pip remembers of Ziggy")
  expect tab.texts(css(".memories li")) == ["was pinned −1", "got hurt −2"]
  tab.click(css("[title='Clover about Pip']"))
  expect tab.is_visible("Nothing yet. They haven't played together.")
}

test "the diary fills as the day goes on" {
  tab = start_a_rough_day()
  tab.click("Diary")
  expect tab.is_visible("The diary is blank. Every meeting will be written here.")
  wait(9s)
  expect tab.count(css(".entries li")) == 1 and tab.is_disabled("Watch meeting 1 again")
  tab.click("Skip")
  expect tab.texts(css(".entries li")) == [
    "Ziggy pins Mabel by the box.",
    "Mabel and Ziggy romp by the tunnel, and end even.",
    "Ziggy pins Pip by the string.",
    "Brutus kicks too hard, and Pip squeaks and quits. Brutus's kick softens from 5 to 4.",
    "Brutus pounces too hard, and Pip squeaks and quits. Brutus's pounce softens from 5 to 4.",
    "Ziggy bites too hard, and Pip squeaks and quits. Ziggy's bite softens from 4 to 3.",
  ]
}

test "watching a meeting again teaches nothing new, and keeps a half-made plan" {
  tab = start_a_rough_day()
  tab.click("Skip")
  tab.type("By the door", "Box")
  tab.click("Diary")
  tab.click("Watch meeting 5 again")
  expect tab.texts(css(".caption")) == ["Brutus asks Pip to play by the tunnel."]
  expect tab.value("By the door") == "tunnel" and tab.count(css(".entries li")) == 6
  wait(7s)
  expect tab.value("By the door") == "box" and tab.is_enabled("Start day 2")
  tab.click("Manners")
  expect forces(tab, "bully") == "4 5 4 4"
}

test "the goals start from the kittens as they were born" {
  tab = open_page()
  expect tab.texts(css(".goals small"))
    == ["0 of 4 moves gentle", "0 of 4 friends made", "1 of 5 kittens gentle"]
  expect tab.count(css(".goals .met")) == 0
}

test "a goal doesn't move until the meeting that moves it has been seen" {
  tab = open_page()
  for name in ["Brutus", "Mabel", "Ziggy", "Clover", "Duchess"] { tab.click(name) }
  tab.click("Start day 1")
  expect tab.is_visible("1 of 5 kittens gentle")
  tab.click("Skip")
  expect tab.is_visible("2 of 5 kittens gentle")
}
