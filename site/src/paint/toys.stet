// Each toy stands on the origin, and has a back and a front so that a cat can be inside it.
import browser
import ../rules/cats { Toy }
import ../scene/point { xy }
import ./pen { Pen, curve, dot, ink, inked, line, outline, oval, placed, shape, slab }
import ./room { paint_paw_print }

const shadow = "#4a332826"

pub fn paint_toy_back(pen: Pen, toy: Toy) {
  match toy {
    :box => {
      oval(pen, xy(0, 3), 68, 10, shadow)
      inked(pen, "M-52 -46L-42 -62H42L52 -46Z", "#8d6238")
      inked(pen, "M-42 -62L-47 -80H47L42 -62Z", "#d5a568")
    }
    :tunnel => oval(pen, xy(0, 3), 92, 10, shadow)
    :string => oval(pen, xy(52, -6), 26, 6, shadow)
    :bare => {}
  }
}

// `swing` is how far the string's end is from hanging straight.
pub fn paint_toy_front(pen: Pen, toy: Toy, swing: F64) {
  match toy {
    :box => paint_box(pen)
    :tunnel => paint_tunnel(pen)
    :string => paint_string(pen, swing)
    :bare => {}
  }
}

fn paint_box(pen: Pen) {
  inked(pen, "M-52 -46L-42 -62L-68 -60L-77 -40ZM52 -46L42 -62L68 -60L77 -40Z", "#e0b377")
  inked(pen, "M-52 -46H52V5H-52Z", "#cf9b5c")
  slab(pen, -8, -46, 16, 17, 0, "#ebcf9f")
  placed(pen, xy(-29, -14), 0.85, 0.85, () => paint_paw_print(pen, "#96683a"))
  outline(pen, "M24 -6V-22M19 -17L24 -23L29 -17M38 -6V-22M33 -17L38 -23L43 -17", 2, "#96683a")
}

fn paint_tunnel(pen: Pen) {
  inked(pen, "M-66 -70H66A17 37 0 0 1 66 4H-66A17 37 0 0 1 -66 -70Z", "#8d7cc4")
  for x in [-44, 0, 44] {
    shape(pen, "M{x} -70H{x + 22}A17 37 0 0 1 {x + 22} 4H{x}A17 37 0 0 0 {x} -70Z", "#b2a5de")
  }

  oval(pen, xy(-66, -33), 17, 37, "#f6d27a")
  oval(pen, xy(-66, -33), 12.5, 32, "#3f3560")
}

fn paint_string(pen: Pen, swing: F64) {
  outline(pen, "M52 -12Q60 -96 0 -98", 6.5, ink)
  outline(pen, "M52 -12Q60 -96 0 -98", 3.5, "#c99a62")
  inked(pen, "M33 -7Q35 -19 52 -19Q69 -19 71 -7Z", "#7fa8b5")

  tuft = xy(swing, -30.0 - swing.abs() * 0.3)
  curve(pen, xy(0, -98), xy(swing * 0.2, -62), tuft, 2.2, "#c2413b")
  for (spread, color) in [(-7.0, "#f6d27a"), (7.0, "#6fabaa"), (0.0, "#fffaf0")] {
    line(pen, tuft, tuft + xy(spread + swing * 0.3, 17), 4.5, color)
  }

  dot(pen, tuft, 8.5, ink)
  dot(pen, tuft, 7, "#e2574f")
}

pub fn paint_empty_spot(pen: Pen) {
  pen.set_line_dash([7, 9])
  outline(pen, "M-50 0A50 16 0 0 0 50 0A50 16 0 0 0 -50 0", 2.5, "#4a332870")
  pen.set_line_dash([1, 0])
  outline(pen, "M-10 0H10M0 -6V6", 3, "#4a332870")
}

// The saucer that lures the old cat.
pub fn paint_sardine(pen: Pen) {
  oval(pen, xy(0, 0), 30, 9.5, ink)
  oval(pen, xy(0, -0.5), 28.5, 8, "#fffaf0")
  inked(pen, "M-19 -3Q-4 -12 11 -4L19 -8V2L11 -2Q-4 5 -19 -3Z", "#9db8cc")
  dot(pen, xy(-12, -4), 1.3, ink)
}

// The basket that a kitten goes home in.
pub fn paint_basket_back(pen: Pen) {
  oval(pen, xy(-2, 6), 46, 7, shadow)
  inked(pen, "M-50 -22A48 13 0 0 1 46 -22A48 13 0 0 1 -50 -22Z", "#a8763f")
  oval(pen, xy(-2, -19), 43, 11, "#e88f86")
}

pub fn paint_basket_front(pen: Pen) {
  inked(pen, "M-50 -22Q-2 -6 46 -22Q44 0 35 5Q-2 11 -39 5Q-48 0 -50 -22Z", "#e3b56b")
  outline(pen, "M-46 -9Q-2 5 42 -9M-42 -1Q-2 9 38 -1", 1.3, "#a8763f")
  for x in -38..=34 by 12 { outline(pen, "M{x} -14V5", 1.3, "#a8763f") }
  outline(pen, "M-50 -22Q-2 -6 46 -22", 8, ink)
  outline(pen, "M-50 -22Q-2 -6 46 -22", 5, "#f3d596")
  inked(pen, "M24 -16L14 -22V-9ZM24 -16L34 -23V-10Z", "#c2413b")
}
