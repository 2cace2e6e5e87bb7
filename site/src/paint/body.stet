// A whole cat, facing right, standing on the origin.
import browser
import ../scene/point { Point, xy }
import ../scene/pose { Face, Pose }
import ./fur { Fur }
import ./head { paint_head }
import ./pen { Pen, curve, dot, ink, line, oval, placed }

// How much wider a part's outline is than the part.
const edge = 3.6

// A grown cat has a smaller head for its body, and wears pearls.
pub fn paint_cat(pen: Pen, fur: Fur, pose: Pose, face: Face, is_grown: Bool) {
  paint_tail(pen, fur, pose, if is_grown or face == :ouch { 12.0 } else { 8.0 })
  paint_leg(pen, fur, pose.hip, pose.far_hind, fur.shade)
  paint_leg(pen, fur, pose.chest, pose.far_fore, fur.shade)
  paint_trunk(pen, fur, pose)
  paint_leg(pen, fur, pose.hip, pose.near_hind, fur.base)
  paint_leg(pen, fur, pose.chest, pose.near_fore, fur.base)

  head_scale = if is_grown { 0.84 } else { 1.0 }
  placed(pen, pose.head, head_scale, head_scale, () => {
    pen.rotate(pose.head_tilt)
    if is_grown { paint_pearls(pen) }
    paint_head(pen, fur, face)
  })
}

fn paint_tail(pen: Pen, fur: Fur, pose: Pose, width: F64) {
  Pose { hip, tail_bend, tail_tip, .. } = pose
  curve(pen, hip, tail_bend, tail_tip, width + edge, ink)
  curve(
    pen,
    hip,
    tail_bend,
    tail_tip,
    width,
    if fur.pattern == :stripes { fur.base } else { fur.mark },
  )
  if fur.pattern != :stripes { return }

  for share in [0.55, 0.77, 1.0] {
    ring = hip.toward(tail_bend, share).toward(tail_bend.toward(tail_tip, share), share)
    dot(pen, ring, width / 2.0, fur.mark)
  }
}

fn paint_trunk(pen: Pen, fur: Fur, pose: Pose) {
  Pose { hip, chest, .. } = pose
  line(pen, hip, chest, 29.0 + edge, ink)
  dot(pen, hip, 16.0 + edge / 2.0, ink)
  line(pen, hip, chest, 29.0, fur.base)
  dot(pen, hip, 16.0, fur.base)

  placed(pen, hip, 1, 1, () => {
    spine = chest - hip
    pen.rotate(spine.y.atan2(spine.x))
    oval(pen, xy(spine.length() + 4.0, 4.0), 9.5, 8.5, fur.bib)
    if fur.pattern == :stripes {
      for x in [-5.0, 4.0, 13.0] {
        curve(pen, xy(x, -12.8), xy(x + 2.5, -8), xy(x, -3), 3.4, fur.mark)
      }
    } else if fur.pattern == :patches {
      oval(pen, xy(-3, -5), 11, 9.5, fur.mark)
      oval(pen, xy(15, -8), 8, 6, "#54474a")
    }
  })
}

// The outline starts partway down, so that the leg grows out of the body without a seam.
fn paint_leg(pen: Pen, fur: Fur, joint: Point, paw: Point, color: Str) {
  line(pen, joint.toward(paw, 0.68), paw, 9.0 + edge, ink)
  line(pen, joint.toward(paw, 0.35), paw, 9.0, color)
  dot(pen, paw, 4.5, if fur.pattern == :points { fur.mark } else { fur.bib })
}

fn paint_pearls(pen: Pen) {
  for i in -4..=4 {
    pearl = xy(F64(i) * 4.6, 24.0 - F64(i * i) * 0.45)
    dot(pen, pearl, 3.3, ink)
    dot(pen, pearl, 2.5, "#fff6ee")
  }
}
