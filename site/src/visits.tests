// Ways to open the page, for the page tests.
import json
import test_tabs { BrowserTab, css, open_blank_tab, open_tab }
import ./rules/cats { Cat }
import ./rules/season { Season }

// Every frame is really painted, so the tests ask for only a few each second.
pub fn open_page() -> BrowserTab {
  tab = open_tab("/")
  tab.set_frame_rate(4)
  tab
}

pub fn open_season(season: Season) -> BrowserTab {
  tab = open_page()
  tab.store(:local, "season", json.encode(season))
  tab.reload()
  tab
}

// Lets Pip in with the three biggest. The day then goes like this:
//   1. Ziggy pins Mabel by the box.
//   2. Mabel and Ziggy end even by the tunnel.
//   3. Ziggy pins Pip by the string.
//   4. Brutus kicks Pip too hard.
//   5. Brutus pounces on Pip too hard.
//   6. Ziggy bites Pip too hard.
pub fn start_a_rough_day() -> BrowserTab {
  tab = open_page()
  tab.click("Pip")
  tab.click("Start day 1")
  tab
}

pub fn homes_found(tab: BrowserTab) -> Text { tab.texts(css(".tally")).join(" ") }

// What the foot of a kitten's sketch says, and then its buttons.
pub fn placement_of(tab: BrowserTab, cat: Cat) -> List<Text> {
  tab.texts(css("[data-sketch={cat.name}] .placement > *"))
}
