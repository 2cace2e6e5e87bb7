// A cat's head, which always looks out of the picture. It's centered on the origin.
import browser
import ../scene/point { xy }
import ../scene/pose { Face }
import ./fur { Fur }
import ./pen { Pen, dot, ink, line, outline, oval, placed, shape }

const pink = "#f3a3a6"
const skull = "M0 -20C14 -20 23 -12 24 0L27 5L23 7C20 16 10 19 0 19C-10 19 -20 16 -23 7L-27 5L-24 0C-23 -12 -14 -20 0 -20Z"

pub fn paint_head(pen: Pen, fur: Fur, face: Face) {
  for side in [-1.0, 1.0] {
    placed(pen, xy(0, 0), side, 1, () => paint_ear(pen, fur, face))
  }

  outline(pen, skull, 3.6, ink)
  shape(pen, skull, fur.base)
  paint_markings(pen, fur)
  for side in [-1.0, 1.0] {
    placed(pen, xy(2.0, 0), side, 1, () => {
      oval(pen, xy(15.5, 8.5), 4, 2.4, "#f58f8f55")
      outline(pen, "M17 9L31 7M17 11.5L30 14", 0.7, "#4a332899")
      placed(pen, xy(9.5, -0.5), 1, 1, () => paint_eye(pen, fur, face, side))
    })
  }

  placed(pen, xy(2.0, 7.0), 1, 1, () => paint_mouth(pen, face))
}

fn paint_ear(pen: Pen, fur: Fur, face: Face) {
  ear = "M-9 2Q-5 -13 3 -19Q10 -9 9 5Z"
  placed(pen, xy(13, -15), 1, 1, () => {
    pen.rotate(if face is :ouch | :sorry { 0.85 } else if face == :fierce { 0.55 } else { 0.2 })
    outline(pen, ear, 3.6, ink)
    shape(pen, ear, if fur.pattern is :points | :patches { fur.mark } else { fur.base })
    shape(pen, "M-4 0Q-2 -9 2.5 -13Q6 -7 5.5 2Z", pink)
  })
}

fn paint_markings(pen: Pen, fur: Fur) {
  pen.save()
  pen.clip(Path2D(skull))
  match fur.pattern {
    :plain => shape(pen, "M2 -8L9 8L-5 8Z", fur.bib)
    :stripes =>
      outline(pen, "M2 -20V-11M-5 -20L-4 -13M9 -20L8 -13M-25 0L-19 1M26 0L21 1", 2.6, fur.mark)
    :patches => {
      dot(pen, xy(-16, -11), 16, fur.mark)
      dot(pen, xy(20, -17), 12, "#54474a")
    }
    :points => oval(pen, xy(2, 5), 16, 13, "#86624c99")
  }

  oval(pen, xy(2, 13), 11, 8, fur.bib)
  pen.restore()
}

// The eye is drawn with the nose to its left, and mirrored for the other side.
fn paint_eye(pen: Pen, fur: Fur, face: Face, side: F64) {
  match face {
    :asleep => outline(pen, "M-4.5 1Q0 5 4.5 1", 1.7, fur.lash)
    :happy => outline(pen, "M-4.5 2Q0 -4 4.5 2", 1.9, fur.lash)
    :ouch => outline(pen, "M4 -3.5L-4 0.5L4 4", 1.9, fur.lash)
    :haughty => {
      shape(pen, "M-5.5 0A5.5 5 0 0 0 5.5 0Z", fur.eye)
      shape(pen, "M-1.8 0A1.8 4.4 0 0 0 1.8 0Z", "#241a1c")
      line(pen, xy(-5.5, 0), xy(6.5, -0.6), 1.7, fur.lash)
    }
    else => {
      oval(pen, xy(0, 0), 5.9, 6.4, ink)
      oval(pen, xy(0, 0.2), 5.0, 5.4, fur.eye)
      oval(pen, xy(0.5 * side, 0), if face == :calm { 3.3 } else { 4.3 }, 4.8, "#241a1c")
      dot(pen, xy(2.0 * side, -2.2), 1.7, "white")
      if face == :fierce { line(pen, xy(-5, -5), xy(5, -8.5), 2, fur.lash) }
      if face == :sorry { line(pen, xy(-4, -10), xy(5, -7), 1.6, fur.lash) }
    }
  }
}

fn paint_mouth(pen: Pen, face: Face) {
  if face is :fierce | :ouch {
    oval(pen, xy(0, 6), 4.6, 4.4, "#7c2f38")
    oval(pen, xy(0, 8.2), 2.8, 1.9, pink)
    shape(pen, "M-4 3L-2.7 6.4L-1.4 2.2ZM4 3L2.7 6.4L1.4 2.2Z", "white")
  } else if face is :sorry | :haughty {
    outline(pen, "M0 1V3.4M-3.4 5.6Q0 1.8 3.4 5.6", 1.1, ink)
  } else {
    outline(pen, "M-5.4 3.4Q-2.4 6.6 0 2Q2.4 6.6 5.4 3.4", 1.1, ink)
  }

  shape(pen, "M-2.8 -1.6H2.8Q2.4 0.8 0 2Q-2.4 0.8 -2.8 -1.6Z", "#e47f88")
}
