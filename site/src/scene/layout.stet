// Where things are in the playroom, in the picture's own units.
import ../rules/cats { Cat, Spot }
import ./point { Point, xy }

pub const width = 960.0
pub const height = 540.0
pub const floor_top = 300.0

// The patch of floor where a spot's meetings happen.
pub table arena(spot: Spot) -> Point {
  :window => xy(185.0, 480.0)
  :rug    => xy(480.0, 492.0)
  :door   => xy(775.0, 480.0)
}

pub fn toy_place(spot: Spot) -> Point { arena(spot) - xy(0.0, 38.0) }

pub fn spot_at(point: Point) -> Spot? {
  Spot.all.first_where(spot => (point - toy_place(spot) + xy(0.0, 25.0)).length() < 75.0)
}

// The sofa, from arm to arm, and down to the front of its cushions.
pub fn is_over_sofa(point: Point) -> Bool { 344.0 <= point.x <= 780.0 and point.y <= 270.0 }

// Kittens that aren't playing nap on the sofa, and the old cat keeps to the windowsill.
pub table bed(cat: Cat) -> Point {
  :bully   => xy(424.0, 246.0)
  :bruiser => xy(500.0, 247.0)
  :scamp   => xy(574.0, 246.0)
  :dreamer => xy(646.0, 247.0)
  :runt    => xy(708.0, 246.0)
  :elder   => xy(180.0, 216.0)
}

// Where a playmate waits for its turn.
pub table seat(cat: Cat) -> Point {
  :bully   => xy(268.0, 368.0)
  :bruiser => xy(392.0, 372.0)
  :scamp   => xy(572.0, 374.0)
  :dreamer => xy(690.0, 362.0)
  :runt    => xy(892.0, 378.0)
  :elder   => xy(84.0, 376.0)
}

// Where a kitten lines up on adoption day, and where its basket goes.
pub fn lineup(cat: Cat) -> Point { xy(195.0 + F64(Int(cat)) * 145.0, 470) }

// How large a cat is drawn, given how far forward in the room it is.
pub fn scale(cat: Cat, y: F64) -> F64 {
  (0.7 + F64(cat.size) * 0.1) * (0.88 + 0.27 * ((y - 246.0) / 246.0).clamp(0.0, 1.2))
}
