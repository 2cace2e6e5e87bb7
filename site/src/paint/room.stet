// The playroom itself: everything that stays put.
import browser
import ../scene/layout { floor_top, height, width }
import ../scene/point { xy }
import ./pen { Pen, dot, line, outline, oval, placed, shape, slab }

const trim = "#fffaf0"

pub fn paint_room(pen: Pen, seconds: F64) {
  paint_wall(pen)
  paint_floor(pen)
  paint_window(pen, seconds)
  paint_door(pen)
  paint_pictures(pen)
  paint_sofa(pen)
  paint_rug(pen)
  paint_sunbeam(pen, seconds)
}

fn paint_wall(pen: Pen) {
  slab(pen, 0, 0, width, floor_top, 0, "#f7e6c8")
  for i in 0..24 { slab(pen, F64(i) * 40.0 + 10.0, 0, 20, 200, 0, "#f3debb") }
  slab(pen, 0, 196, width, 104, 0, "#b9cdb0")
  for i in 0..32 { slab(pen, F64(i) * 30.0, 196, 2, 104, 0, "#a8bfa0") }
  slab(pen, 0, 190, width, 9, 0, trim)
  slab(pen, 0, floor_top - 16.0, width, 16, 0, trim)
}

fn paint_floor(pen: Pen) {
  slab(pen, 0, floor_top, width, height - floor_top, 0, "#dcae7a")
  var y = floor_top
  for row in 0..7 {
    depth = 22.0 + F64(row) * 4.5
    if row % 2 == 1 { slab(pen, 0, y, width, depth, 0, "#d7a670") }
    slab(pen, 0, y, width, 1.5, 0, "#c08f5a")
    for i in 0..4 {
      slab(pen, F64(i * 270 + row * 97 % 270), y, 1.5, depth, 0, "#c08f5a")
    }

    y += depth
  }

  slab(pen, 0, floor_top, width, 6, 0, "#4a332818")
}

fn paint_window(pen: Pen, seconds: F64) {
  slab(pen, 68, 34, 224, 184, 8, trim)
  pen.save()
  pen.clip(Path2D("M80 46H280V210H80Z"))
  slab(pen, 80, 46, 200, 164, 0, "#bfe3f2")
  dot(pen, xy(118, 80), 19, "#fff3b8")
  for (start, y) in [(190.0, 84.0), (40.0, 118.0)] {
    x = 30.0 + (start + seconds * 3.0).floor_mod(300.0)
    slab(pen, x - 30.0, y, 62, 16, 8, "white")
    dot(pen, xy(x - 4.0, y + 1.0), 13, "white")
  }

  oval(pen, xy(110, 214), 90, 48, "#a9d08f")
  oval(pen, xy(250, 218), 80, 62, "#8fc07f")
  pen.restore()
  outline(pen, "M180 46V210M80 122H280", 6, trim)

  line(pen, xy(42, 28), xy(318, 28), 6, "#a9764a")
  for side in [-1.0, 1.0] {
    placed(pen, xy(180, 24), side, 1, () => {
      shape(pen, "M78 0H130V182H104Q100 150 114 122Q82 80 78 0Z", "#e08d79")
      outline(pen, "M96 4Q98 70 119 118M114 4Q114 70 123 118M121 130Q114 152 117 178", 2, "#cd7663")
      slab(pen, 110, 118, 22, 8, 4, "#f6d27a")
    })
  }

  slab(pen, 58, 226, 244, 5, 2, "#4a332820")
  slab(pen, 52, 212, 256, 15, 5, trim)
}

fn paint_door(pen: Pen) {
  slab(pen, 806, 52, 128, 248, 4, trim)
  slab(pen, 816, 62, 108, 238, 2, "#7fa8b5")
  for y in [78.0, 190.0] { slab(pen, 832, y, 76, 92, 4, "#739ca9") }
  dot(pen, xy(827, 181), 6, "#f2cd6b")
  outline(pen, "M850 116L870 94L890 116", 1.5, trim)
  slab(pen, 842, 114, 56, 32, 6, trim)
  placed(pen, xy(870, 131), 0.9, 0.9, () => paint_paw_print(pen, "#e08d79"))
}

pub fn paint_paw_print(pen: Pen, color: Str) {
  oval(pen, xy(0, 4), 7.5, 6, color)
  for (x, y) in [(-9.5, -3.0), (-3.6, -8.0), (3.6, -8.0), (9.5, -3.0)] {
    dot(pen, xy(x, y), 3.2, color)
  }
}

fn paint_pictures(pen: Pen) {
  slab(pen, 446, 52, 104, 72, 4, "#a9764a")
  slab(pen, 453, 59, 90, 58, 2, "#dcedf0")
  shape(pen, "M468 88Q492 64 516 86L530 76V100L516 90Q492 112 468 88Z", "#ef9a5b")
  dot(pen, xy(480, 86), 2.2, "#4a3328")

  oval(pen, xy(628, 88), 32, 39, "#d8ae55")
  oval(pen, xy(628, 88), 26, 33, "#fdf3e0")
  shape(
    pen,
    "M612 112Q610 96 619 89Q613 82 616 68L623 74H633L640 68Q643 82 637 89Q646 96 644 112Z",
    "#6d6275",
  )
}

fn paint_sofa(pen: Pen) {
  oval(pen, xy(562, 312), 222, 11, "#4a332826")
  for x in [372.0, 738.0] { slab(pen, x, 288, 14, 25, 4, "#8a5b38") }
  slab(pen, 366, 152, 392, 120, 30, "#4f8a8b")
  for i in 0..3 {
    slab(pen, 382.0 + F64(i) * 121.0, 163, 118, 80, 20, "#5d9a9a")
  }

  slab(pen, 360, 254, 404, 42, 10, "#447a7c")
  for i in 0..3 {
    slab(pen, 378.0 + F64(i) * 123.0, 234, 122, 36, 13, "#6fabaa")
  }

  for x in [344.0, 742.0] { slab(pen, x, 206, 38, 90, 18, "#4f8a8b") }
}

fn paint_rug(pen: Pen) {
  for ring, color in ["#c9685a", "#f3dfba", "#e09a76", "#f3dfba", "#ecc489"] {
    oval(pen, xy(480, 470), 178.0 - F64(ring) * 17.0, 58.0 - F64(ring) * 6.5, color)
  }
}

fn paint_sunbeam(pen: Pen, seconds: F64) {
  shape(pen, "M80 230H280L330 500H50Z", "#fff6cf1c")
  shape(
    pen,
    "M66 410H178V450H59ZM188 410H305L314 450H188ZM58 457H178V502H50ZM188 457H315L326 502H188Z",
    "#fff3c455",
  )
  for i in 0..9 {
    drift = seconds * 0.25 + F64(i) * 2.4
    dot(
      pen,
      xy(90.0 + F64(i) * 23.0 + drift.sin() * 14.0, 330.0 + (drift * 0.7).cos() * 80.0),
      1.4,
      "#fffbe6aa",
    )
  }
}

pub fn paint_bunting(pen: Pen, seconds: F64) {
  colors = ["#e2574f", "#f6c85a", "#5d9a9a", "#8d7cc4"]
  outline(pen, "M0 6Q240 86 480 6Q720 86 960 6", 2, "#8a5b38")
  for i in 0..24 {
    along = (F64(i % 12) + 0.5) / 12.0
    placed(pen, xy(F64(i) * 40.0 + 20.0, 6.0 + 160.0 * along * (1.0 - along)), 1, 1, () => {
      pen.rotate((0.5 - along) * 0.66 + (seconds * 2.0 + F64(i)).sin() * 0.05)
      shape(pen, "M-15 0H15L0 34Z", colors[i % 4])
    })
  }
}
