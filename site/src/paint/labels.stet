// Words on the canvas.
import browser
import ../rules/cats { Force, Move }
import ../scene/point { Point, xy }
import ../scene/remarks { Remark }
import ./pen { Pen, dot, ink, placed, shape, slab }

const paper = "#fffaf0"
const red = "#d03f33"
const green = "#2f8069"

fn set_font(pen: Pen, size: Int) {
  pen.font = "700 {size}px ui-rounded, system-ui, sans-serif"
  pen.text_align = :center
  pen.text_baseline = :middle
}

// A label is drawn `zoom` times as large, which keeps it readable on a small screen.
pub fn paint_tag(pen: Pen, center: Point, zoom: F64, text: Str) {
  placed(pen, center, zoom, zoom, () => {
    set_font(pen, 13)
    half = pen.measure_text(text).width / 2.0 + 7.0
    slab(pen, -half, -10, half * 2.0, 20, 10, "#fffaf0e0")
    pen.fill_style = ink
    pen.fill_text(text, 0, 1)
  })
}

// A remark stands on the origin.
pub fn paint_remark(pen: Pen, remark: Remark, clock: F64) {
  match remark {
    :says(text) => paint_bubble(pen, text, paper, ink)
    :cries(text) => {
      pen.rotate((clock * 30.0).sin() * 0.06)
      placed(pen, xy(0, 0), 1.25, 1.25, () => paint_bubble(pen, text, red, "white"))
    }
    :moves(move, force, limit) => paint_move(pen, move, force, limit)
    :learns(move, from) =>
      paint_bubble(pen, "softer {move.name}: {from} → {from - 1}", green, "white")
    :hearts => placed(
      pen,
      xy(0, (clock * 5.0).sin() * 3.0 - 4.0),
      1,
      1,
      () => shape(pen, "M0 0C-18 -12 -8 -25 0 -15C8 -25 18 -12 0 0Z", "#e2574f"),
    )
  }
}

fn paint_bubble(pen: Pen, text: Str, background: Str, color: Str) {
  set_font(pen, 14)
  half = pen.measure_text(text).width / 2.0 + 10.0
  slab(pen, -half, -33, half * 2.0, 26, 13, background)
  shape(pen, "M-5 -8L0 0L6 -8Z", background)
  pen.fill_style = color
  pen.fill_text(text, 0, -19)
}

// The move's name, and a pip for each notch of force. Those past the partner's limit are red.
fn paint_move(pen: Pen, move: Move, force: Force, limit: Force) {
  set_font(pen, 13)
  name_width = pen.measure_text(move.name).width
  left = (name_width + (if force > 0 { F64(force) * 10.0 + 4.0 } else { 0.0 })) / -2.0
  slab(pen, left - 9.0, -27, 18.0 - left * 2.0, 22, 11, paper)
  pen.fill_style = ink
  pen.fill_text(move.name, left + name_width / 2.0, -15.5)
  for notch in 1..=force {
    dot(
      pen,
      xy(left + name_width + F64(notch) * 10.0, -16),
      4,
      if notch > limit { red } else { green },
    )
  }
}
