import test_tabs { BrowserTab, becomes_true, css, wait }
import ../helpers/visits { open_page, open_season }
import ../rules/carers { happy_season, usual_season }
import ../rules/season { Season }

with test_tabs

const hard = "Still has a hard move"

fn open_families(season: Season) -> BrowserTab {
  tab = open_season(season)
  tab.click("Families")
  tab
}

fn names(tab: BrowserTab) -> List<Text> { tab.texts(css(".family h3")) }

// These go from the biggest kitten to the smallest.
fn answers(tab: BrowserTab, family: Family) -> List<Text> {
  tab.texts(css("[data-family={family.name}] :is(summary, .reason)"))
}

fn pairs(tab: BrowserTab, family: Family) -> List<Text> {
  tab.texts(css("[data-family={family.name}] li > strong"))
}

test "a first visit shows four families, and only the old hand would take anyone" {
  tab = open_page()
  tab.click("Families")
  expect names(tab) == ["The old hand", "The farmhouse", "The dog walker", "The knitter"]
  expect tab.is_visible("Takes one gentle kitten that has shared the string 6 times.")
  expect answers(tab, :dog_walker) == [hard, hard, hard, hard, "0 of 2"]
  expect answers(tab, :knitter) == [hard, hard, hard, hard, "0 of 6"]
  expect pairs(tab, :old_hand)
    == ["Brutus with Pip", "Mabel with Pip", "Ziggy with Pip", "Clover with Pip"]
  expect answers(tab, :farmhouse) == ["There's no pair that they'd take."]

  tab.click("New litter")
  expect names(tab) == ["The old hand", "The farmhouse", "The knitter", "The runner"]
}

test "litter 5 has the same families as litter 0" {
  expect names(open_families(Season(5)))
    == ["The old hand", "The farmhouse", "The dog walker", "The knitter"]
}

test "the kittens' names come round after six litters, but with other families" {
  tab = open_page()
  for _ in 0..6 { tab.click("New litter") }
  for _ in 0..2 {
    expect tab.texts(css(".kitten strong")) == ["Brutus", "Mabel", "Ziggy", "Clover", "Pip"]
    tab.click("Families")
    expect names(tab) == ["The old hand", "The farmhouse", "The knitter", "The runner"]
    tab.reload()
  }
}

test "an answer changes as the meeting that changes it ends, and not before" {
  set_time_limit(2m)
  tab = open_families(happy_season(days: 9))
  tab.click("Start day 10")
  tab.click("Triple speed")
  expect answers(tab, :knitter)[2] == "5 of 6"
  expect becomes_true(10s, () => answers(tab, :knitter)[2] != "5 of 6")
  tab.click("Pause")
  yes = "Keeps the peace, and shared the string 6 times."
  expect answers(tab, :knitter)[2] == yes
  caption = tab.texts(css(".caption"))[0]

  tab.click(css("[data-family=knitter] [data-about=scamp] summary"))
  entries = tab.texts(css("details[open] li"))
  expect entries.size == 6 and entries.all(entry => entry.contains("Ziggy"))
  expect entries[5] == "Day 10: {caption}"

  // Each of the first nine days had six meetings.
  expect tab.attribute(css("details[open] li:last-child button"), "aria-label")
    == "Watch meeting 56 again"
}

test "a family goes by meetings that the sketch leaves out, and a pair shows both friendships" {
  tab = open_families(usual_season(0))
  upsets = "Isn't put off by size, and pinned a bigger cat twice."
  expect answers(tab, :dog_walker)[1] == upsets
  expect not tab.texts(css("[data-sketch=bruiser] summary")).has(upsets)
  expect answers(tab, :dog_walker)[4] == "1 of 2" and answers(tab, :knitter)[4] == "5 of 6"

  expect pairs(tab, :farmhouse) == ["Mabel with Ziggy", "Ziggy with Clover"]
  expect tab.texts(css("[data-family=farmhouse] dt")) == ["Mabel", "Ziggy", "Ziggy", "Clover"]
  fondness: List<Text> = [
    "Is fond of Ziggy, after 5 happy meetings.",
    "Is fond of Mabel, after 6 happy meetings.",
  ]
  expect answers(tab, :farmhouse)[..2] == fondness
  for i, text in fondness {
    tab.press_in(css("[data-family=farmhouse] ul > li:first-child summary", text: text), "enter")
    entries = tab.texts(css("details[open] li"))
    expect entries.size == 5 + i
    expect entries.all(entry => entry.contains("Mabel") and entry.contains("Ziggy"))
  }

  expect pairs(tab, :old_hand).filter(pair => pair.contains("Brutus"))
    == ["Brutus with Mabel", "Brutus with Ziggy"]
  tab.click(css("details[open] li:first-child button"))
  wait(1s)
  expect tab.is_visible("Stop")
}

test "a hard move outweighs five chases" {
  tab = open_families(usual_season(2))
  expect names(tab)[2..] == ["The runner", "The parcel collector"]
  expect answers(tab, :runner)[0] == hard
  expect answers(tab, :parcel_collector)[1..3]
    == ["1 of 2", "Lurks in boxes, and won 3 bouts by springing from one."]
  expect not pairs(tab, :old_hand).has("Thunder with Misty")
}

test "the cat lover gives each kind of answer" {
  tab = open_families(usual_season(4))
  expect names(tab)[2..] == ["The cat lover", "The dog walker"]
  yes = "Was pinned 4 times, and still says yes to every littermate."
  expect tab.texts(css("[data-family=cat_lover] dt"))
    == ["Bramble", "Hazel", "Nettle", "Fern", "Sprout"]
  expect answers(tab, :cat_lover) == [hard, "1 of 4", "Says no to Bramble", yes, yes]
  expect answers(tab, :farmhouse) == ["There's no pair that they'd take."]
}

test "each family has a picture of its own" {
  var seen = Map<Family, Text>()
  tab = open_families(Season(0))
  for litter_number in 0..4 {
    for family in families_for(litter_number) {
      picture = css("[data-family={family.name}] canvas")
      look = "{tab.color_at(picture, 32.0, 2.0)} {tab.color_at(picture, 32.0, 50.0)}"
      expect seen.get_or_insert(family, look) == look
    }

    tab.click("New litter")
  }

  expect Set.of(seen.values()).size == Family.all.size
}

test "the four tabs and an open answer fit the narrowest phone" {
  tab = open_families(usual_season(1))
  tab.resize(320, 640)
  tab.click(css("[data-family=runner] [data-about=bruiser] summary"))
  for part in ["html", "[role=tablist]", "[role=tabpanel]", "details[open] .entries"] {
    expect not tab.overflows_horizontally(css(part))
  }

  expect tab.bounding_box(css("details[open] .entries")).width > 240.0
}
