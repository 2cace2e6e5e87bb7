// Ways to read back what the page shows.
import test_tabs { BrowserTab, css }
import ../rules/cats { Cat, Spot }

pub fn calendar(tab: BrowserTab) -> Text { tab.texts(css(".calendar span")).join(" ") }

pub fn caption(tab: BrowserTab) -> Text { tab.texts(css(".caption")).join("") }

pub fn playmates(tab: BrowserTab) -> List<Text> {
  tab.texts(css(".playmate[aria-pressed=true] strong"))
}

pub fn toys(tab: BrowserTab) -> List<Text> { Spot.all.map(spot => tab.value(spot.label)) }

pub fn homes_found(tab: BrowserTab) -> Text { tab.texts(css(".tally")).join(" ") }

// Whom each family at the door is taking home.
pub fn callers(tab: BrowserTab) -> List<Text> { tab.texts(css(".callers small")) }

// What the page says of each home that the extra day cost.
pub fn lost_homes(tab: BrowserTab) -> List<Text> { tab.texts(css("#sketches [role=alert]")) }

// A kitten's nickname, its lines, and the home that it would suit.
pub fn sketch_of(tab: BrowserTab, cat: Cat) -> List<Text> {
  tab.texts(css("[data-sketch={cat.name}] :is(.nickname, summary, .blank, .home)"))
}

// What the foot of a kitten's sketch says, and then its buttons.
pub fn placement_of(tab: BrowserTab, cat: Cat) -> List<Text> {
  tab.texts(css("[data-sketch={cat.name}] .placement > *"))
}

// Where each of the placed kittens is going.
pub fn goings(tab: BrowserTab) -> List<Text> { tab.texts(css(".going")) }

// Whether all of the target is within a screen of this width and height.
pub fn is_on_screen(tab: BrowserTab, target: Str, screen: (Int, Int)) -> Bool {
  box = tab.bounding_box(target)
  box.x >= 0.0
    and box.x + box.width <= F64(screen.0)
    and box.y >= 0.0
    and box.y + box.height <= F64(screen.1)
}
