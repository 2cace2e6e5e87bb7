import test_tabs { BrowserTab, css, wait }
import ../helpers/readings { playmates, toys }
import ../helpers/visits {
  open_adoption_day, open_on_phone, open_page, open_season, start_a_rough_day, watch_to_the_end,
}
import ../rules/carers { foster, happy_season, plan_of }
import ../scene/point { Point, xy }

with test_tabs

const canvas = "#playroom"

// Places in the picture's units.
const pip_asleep = xy(712, 232)
const duchess_asleep = xy(184, 200)
const brutus_waiting = xy(268, 330)
const open_floor = xy(640, 440)
const empty_sofa = xy(500, 180)
const sofa_cushion = xy(430, 250)
const box_front = xy(480, 440)
const tunnel_front = xy(775, 440)

fn on_screen(tab: BrowserTab, point: Point) -> Point {
  point * (tab.bounding_box(css(canvas)).width / layout.width)
}

fn point_at(tab: BrowserTab, point: Point) {
  Point { x, y } = on_screen(tab, point)
  tab.point_at(css(canvas), x, y)
}

fn carry(tab: BrowserTab, from: Point, to: Point) {
  point_at(tab, from)
  tab.pointer_down()
  point_at(tab, to)
  tab.pointer_up()
}

fn tap(tab: BrowserTab, point: Point) { carry(tab, point, point) }

fn is_playing(tab: BrowserTab, name: Str) -> Bool { tab.attribute(name, "aria-pressed") == "true" }

fn color(tab: BrowserTab, point: Point) -> Text {
  Point { x, y } = on_screen(tab, point)
  found = tab.color_at(css(canvas), x, y)
  "#{found.r.hex(2)}{found.g.hex(2)}{found.b.hex(2)}"
}

test "a tapped kitten leaves the sofa for the floor" {
  tab = open_page()
  wait(500ms)
  (white_fur, haunch, flank) = ("#fffdfa", xy(697, 234), xy(901, 364))
  expect color(tab, haunch) == white_fur and color(tab, flank) != white_fur
  tap(tab, pip_asleep)
  expect is_playing(tab, "Pip")
  wait(2s)
  expect color(tab, haunch) != white_fur and color(tab, flank) == white_fur
}

test "a carried cat plays if it's put on the floor, and naps if it's put on the sofa" {
  tab = open_page()
  carry(tab, pip_asleep, empty_sofa)
  expect not is_playing(tab, "Pip")
  carry(tab, pip_asleep, open_floor)
  expect is_playing(tab, "Pip")
  carry(tab, brutus_waiting, open_floor)
  expect is_playing(tab, "Brutus")
  carry(tab, brutus_waiting, empty_sofa)
  expect not is_playing(tab, "Brutus")
}

test "a kitten that's put on one of the sofa's cushions naps" {
  tab = open_page()
  carry(tab, brutus_waiting, sofa_cushion)
  expect not is_playing(tab, "Brutus")
  carry(tab, pip_asleep, sofa_cushion)
  expect not is_playing(tab, "Pip")
}

test "tapping a toy swaps it, in the plan and in the picture" {
  tab = open_page()
  wait(500ms)
  expect color(tab, box_front) == "#cf9b5c"
  tap(tab, box_front)
  wait(500ms)
  expect tab.value("On the rug") == "tunnel" and color(tab, box_front) == "#8d7cc4"
  tap(tab, box_front)
  expect tab.value("On the rug") == "bare" and tab.value("By the door") == "tunnel"
}

test "a carry that's interrupted changes nothing, and the next one works" {
  tab = open_page()
  (from, to) = (on_screen(tab, pip_asleep), on_screen(tab, open_floor))
  tab.finger_down(css(canvas), from.x, from.y)
  tab.finger_move(css(canvas), to.x, to.y)
  tab.cancel_touch()
  expect not is_playing(tab, "Pip")
  carry(tab, pip_asleep, open_floor)
  expect is_playing(tab, "Pip")
}

// Returns how far down the page the finger has scrolled it.
fn swipe(tab: BrowserTab, from: Point, to: Point) -> F64 {
  (start, end) = (on_screen(tab, from), on_screen(tab, to))
  tab.finger_down(css(canvas), start.x, start.y)
  top = tab.bounding_box(css(canvas)).y
  if to != from { tab.finger_move(css(canvas), end.x, end.y) }
  tab.finger_up()
  top - tab.bounding_box(css(canvas)).y
}

test "a finger scrolls the page from the floor or a toy, but still taps a toy and carries a cat" {
  set_time_limit(2m)
  (width, height) = each((844, 390), (667, 331), (390, 800))
  tab = open_on_phone(width, height)
  tab.click("Start day 1")
  watch_to_the_end(tab)
  wait(3s)
  for point in [open_floor, tunnel_front] {
    expect swipe(tab, point, point - xy(0, 150)) > 20.0
    expect playmates(tab) == ["Brutus", "Mabel", "Ziggy"]
    expect toys(tab) == ["string", "box", "tunnel"]
  }

  expect swipe(tab, box_front, box_front) == 0.0 and toys(tab) == ["string", "tunnel", "tunnel"]
  expect swipe(tab, pip_asleep, open_floor) == 0.0
  expect playmates(tab) == ["Brutus", "Mabel", "Ziggy", "Pip"]
}

fn all_over_the_room() -> List<Point> {
  var points = List<Point>()
  for x in 30..960 by 150 {
    for y in 100..540 by 110 { points.push(xy(F64(x), F64(y))) }
  }

  points
}

test "a swipe that begins away from the cats scrolls, and one that scrolls never changes the plan" {
  set_time_limit(2m)
  (width, height) = each((844, 390), (390, 800), (1180, 600))
  tab = open_on_phone(width, height)
  places = Cat.all.flat_map(cat => [layout.bed(cat), layout.seat(cat)])
  for point in all_over_the_room() {
    plan = playmates(tab) + toys(tab)
    is_scrolled = swipe(tab, point, point - xy(0, 90)) > 0.0
    expect is_scrolled or places.any(place => (point - place + xy(0, 30)).length() < 80.0)
    if is_scrolled { expect playmates(tab) + toys(tab) == plan }
    tab.scroll_by(css(canvas), 0, -1000)
  }
}

test "a swipe that begins on a cat scrolls while there's no plan to change" {
  tab = open_on_phone(844, 390)
  tab.set_reduced_motion(true)
  tab.click("Start day 1")
  expect swipe(tab, pip_asleep, pip_asleep - xy(0, 150)) > 20.0
}

test "a cat that's still held when the day starts is left out of the next plan" {
  tab = open_page()
  point_at(tab, pip_asleep)
  tab.pointer_down()
  point_at(tab, open_floor)
  tab.press_in("Start day 1", "enter")
  tab.pointer_up()
  tab.click("Skip")
  expect not is_playing(tab, "Pip") and is_playing(tab, "Brutus")
}

test "the old cat can't be carried down without a sardine" {
  tab = open_season(foster(0, _ => plan_of([:bully, :elder], :bare, :bare, :bare)))
  carry(tab, duchess_asleep, open_floor)
  expect not is_playing(tab, "Duchess")
  expect tab.is_visible("Duchess won't come down without a sardine.")
}

test "a kick of 5 on a kitten that takes 2 is drawn as two green pips and three red" {
  tab = start_a_rough_day()
  tab.set_reduced_motion(true)
  tab.click("Skip")
  tab.click("Diary")
  tab.click("Watch meeting 4 again")
  wait(4250ms)
  tab.click("Pause")

  // This reads across the label over Brutus's head, and notes where each pip begins.
  var pips = "", previous = ""
  for x in 520..620 by 2 {
    found = color(tab, xy(F64(x), 350))
    if found != previous and found == "#2f8069" { pips.add("G") }
    if found != previous and found == "#d03f33" { pips.add("R") }
    previous = found
  }

  expect pips == "GGRRR"
}

// The kittens that have wicker in front of their paws.
fn in_wicker(tab: BrowserTab) -> List<Cat> {
  kittens.filter(cat => {
    place = layout.lineup(cat)
    color(tab, place + xy(-8, -6) * layout.scale(cat, place.y)) == "#e3b56b"
  })
}

test "the baskets are put away while the extra day is planned" {
  set_time_limit(2m)
  tab = open_adoption_day(0, ["Brutus to the old hand"])
  tab.set_reduced_motion(true)
  tab.click("One more day")
  wait(500ms)
  expect in_wicker(tab).is_empty()
  tab.click("Never mind")
  wait(500ms)
  expect in_wicker(tab) == [:bully]
}

test "a placed kitten sits in a basket, except during a replay" {
  set_time_limit(2m)
  tab = open_season(happy_season())
  tab.set_reduced_motion(true)
  wait(500ms)
  expect in_wicker(tab).is_empty()
  for trip in ["Brutus to the old hand", "Ziggy to the farmhouse, with Clover"] {
    tab.click("Send {trip}")
  }

  wait(500ms)
  expect in_wicker(tab) == [:bully, :scamp, :dreamer]
  for trip in ["Mabel to the dog walker", "Pip to the knitter"] { tab.click("Send {trip}") }
  wait(500ms)
  expect in_wicker(tab) == kittens

  tab.click("Diary")
  tab.click("Watch meeting 1 again")
  wait(500ms)
  expect in_wicker(tab).is_empty()
  tab.click("Stop")
  tab.click("Take Clover and Ziggy back")
  wait(500ms)
  expect in_wicker(tab) == [:bully, :bruiser, :runt]
}
