// Each family's picture, in a circle that fills a square of 100 units.
import browser
import ../rules/families { Family }
import ../scene/point { xy }
import ./pen { Pen, dot, ink, inked, outline, oval, placed, shape, slab }

table backdrop(family: Family) -> Str {
  :old_hand         => "#f6d9b8"
  :farmhouse        => "#cde3ea"
  :dog_walker       => "#cfdfc6"
  :knitter          => "#dfd7ef"
  :runner           => "#fbe9a8"
  :parcel_collector => "#bfe0da"
  :cat_lover        => "#f6d3cc"
}

pub fn paint_family(pen: Pen, family: Family) {
  pen.clip(Path2D("M0 50A50 50 0 0 1 100 50A50 50 0 0 1 0 50Z"))
  slab(pen, 0, 0, 100, 100, 0, backdrop(family))
  match family {
    :old_hand => paint_old_hand(pen)
    :farmhouse => paint_farmhouse(pen)
    :dog_walker => paint_dog_walker(pen)
    :knitter => paint_knitter(pen)
    :runner => paint_runner(pen)
    :parcel_collector => paint_parcel_collector(pen)
    :cat_lover => paint_cat_lover(pen)
  }
}

// A smiling head on a pair of shoulders, to which each family adds its hair and its things.
fn paint_person(pen: Pen, skin: Str, clothes: Str) {
  inked(pen, "M20 104Q20 62 50 62Q80 62 80 104Z", clothes)
  inked(pen, "M32 43A18 19 0 0 1 68 43A18 19 0 0 1 32 43Z", skin)
  for x in [43.0, 57.0] { dot(pen, xy(x, 44), 2, ink) }
  for x in [38.5, 61.5] { oval(pen, xy(x, 50), 3.2, 2.2, "#e2574f55") }
  outline(pen, "M45 52Q50 57 55 52", 1.8, ink)
}

fn paint_old_hand(pen: Pen) {
  paint_person(pen, "#eebf9b", "#6f8f5c")
  inked(pen, "M39 55Q43 47 50 50Q57 47 61 55Q55 56 50 53Q45 56 39 55Z", "#f4f1ea")
  inked(pen, "M31 35Q32 19 51 19Q67 19 69 31Q77 33 75 37Q52 33 31 35Z", "#8d6238")

  // These are the thick sleeves, folded.
  inked(pen, "M26 74H66A9 9 0 0 1 66 92H26A9 9 0 0 1 26 74Z", "#86a672")
  outline(pen, "M29 77V89M39 77V89M49 77V89", 1.6, "#5a7749")
  inked(pen, "M58 72H70A11 11 0 0 1 70 94H58Z", "#d5a568")
}

fn paint_farmhouse(pen: Pen) {
  dot(pen, xy(22, 28), 8, "#fff3b0")
  shape(pen, "M0 72Q30 58 60 68T100 64V100H0Z", "#9cc484")
  inked(pen, "M62 40V24H70V46Z", "#8d6238")
  inked(pen, "M26 50H74V80H26Z", "#fffaf0")
  inked(pen, "M19 52L50 24L81 52Z", "#b5483a")
  inked(pen, "M44 80V61H56V80Z", "#5f9a96")
  inked(pen, "M31 59H38V67H31ZM62 59H69V67H62ZM46 42A4 4 0 0 1 54 42A4 4 0 0 1 46 42Z", "#f6d27a")
  shape(pen, "M44 82H56L64 100H36Z", "#ebcf9f")
}

fn paint_dog_walker(pen: Pen) {
  placed(pen, xy(-11, 0), 1, 1, () => {
    paint_person(pen, "#b9805a", "#e9b949")
    inked(pen, "M31 35Q31 17 50 17Q69 17 69 35Z", "#5f9a96")
    inked(pen, "M45 14A5 5 0 0 1 55 14A5 5 0 0 1 45 14Z", "#fffaf0")
  })

  outline(pen, "M28 80Q42 94 58 83", 2.6, "#c2413b")
  inked(pen, "M55 100Q54 74 69 74Q84 74 83 100Z", "#f3e2c4")
  inked(pen, "M55 66A14 14 0 0 1 83 66A14 14 0 0 1 55 66Z", "#f3e2c4")
  inked(pen, "M60 53Q48 55 50 73Q59 71 60 53ZM78 53Q90 55 88 73Q79 71 78 53Z", "#8d6238")
  for x in [64.0, 74.0] { dot(pen, xy(x, 64), 1.8, ink) }
  oval(pen, xy(69, 77), 2.6, 4, "#e2574f")
  oval(pen, xy(69, 71), 4, 3, ink)
}

fn paint_knitter(pen: Pen) {
  inked(pen, "M41 19A9 9 0 0 1 59 19A9 9 0 0 1 41 19Z", "#d9d6d2")
  paint_person(pen, "#f5d0b0", "#8d7cc4")
  inked(pen, "M31 42Q30 22 50 22Q70 22 69 42Q58 38 50 30Q42 38 31 42Z", "#d9d6d2")
  for x in [38, 52] {
    outline(pen, "M{x} 44A5 5 0 0 1 {x + 10} 44A5 5 0 0 1 {x} 44", 1.4, ink)
  }

  outline(pen, "M24 60L60 92M76 60L40 92", 2.6, ink)
  inked(pen, "M36 82A14 14 0 0 1 64 82A14 14 0 0 1 36 82Z", "#e2574f")
  outline(pen, "M40 74Q54 76 61 88M38 81Q50 83 55 93M47 70Q58 72 63 80", 1.5, "#fbd0c8")
}

fn paint_runner(pen: Pen) {
  outline(pen, "M6 52H17M9 61H21M12 70H18", 2.6, "#d39a1e")
  inked(pen, "M36 30Q24 16 12 34Q24 44 36 36Z", "#3d2a22")
  paint_person(pen, "#9a6544", "#3f8fc4")
  inked(pen, "M32 38Q32 21 50 21Q68 21 68 38Z", "#3d2a22")
  inked(pen, "M32 33Q50 28 68 33V38Q50 33 32 38Z", "#e2574f")
  inked(pen, "M39 72H61V91H39Z", "#fffaf0")
  outline(pen, "M54 76H47V81Q55 79 54 84Q53 89 46 87", 2.2, ink)
}

fn paint_parcel_collector(pen: Pen) {
  paint_person(pen, "#f0c5a0", "#b5483a")
  inked(pen, "M31 41Q26 22 41 22Q50 14 59 22Q74 22 69 41Q64 31 50 33Q36 31 31 41Z", "#d9822b")
  inked(pen, "M66 52H87V70H66Z", "#e0b377")
  inked(pen, "M22 70H84V102H22Z", "#cf9b5c")
  slab(pen, 47, 70, 11, 13, 0, "#ebcf9f")
  slab(pen, 74, 52, 5, 8, 0, "#fffaf0")
  slab(pen, 28, 77, 13, 8, 1, "#fffaf0")
}

fn paint_cat_lover(pen: Pen) {
  inked(pen, "M31 30L31 11L46 22ZM69 30L69 11L54 22Z", "#f2a65a")
  inked(pen, "M27 64Q22 20 50 20Q78 20 73 64Z", "#5a3a2a")
  paint_person(pen, "#d9a277", "#5f9a96")
  shape(pen, "M30 40Q32 21 50 21Q68 21 70 40Q56 38 52 30Q44 39 30 40Z", "#5a3a2a")
  inked(pen, "M50 93Q33 82 38 74Q44 68 50 76Q56 68 62 74Q67 82 50 93Z", "#f08a9b")
}
