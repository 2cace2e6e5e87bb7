// Words on the canvas.
import browser
import ../scene/point { Point }
import ./pen { Pen, ink, placed, slab }

fn set_font(pen: Pen, size: Int) {
  pen.font = "700 {size}px ui-rounded, system-ui, sans-serif"
  pen.text_align = :center
  pen.text_baseline = :middle
}

// A label is drawn `zoom` times as large, which keeps it readable on a small screen.
pub fn paint_tag(pen: Pen, center: Point, zoom: F64, text: Str) {
  placed(pen, center, zoom, zoom, () => {
    set_font(pen, 13)
    half = pen.measure_text(text).width / 2.0 + 7.0
    slab(pen, -half, -10, half * 2.0, 20, 10, "#fffaf0e0")
    pen.fill_style = ink
    pen.fill_text(text, 0, 1)
  })
}
