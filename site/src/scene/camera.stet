// The part of the room that fills the canvas.
import ../rules/cats { Spot }
import ./actor { eased }
import ./layout
import ./point { Point, xy }

pub data Camera { corner: Point = Point {}, width: F64 = layout.width }

const closeup_width = 580.0

// Eases toward a closeup of the spot, or back to the whole room.
pub fn Camera.follow(edit self, spot: Spot?, seconds: F64) {
  wanted = spot.map(it => closeup_of(it)) else Camera {}
  share = eased(2.6, seconds)
  @corner = @corner.toward(wanted.corner, share)
  @width += (wanted.width - @width) * share
}

fn closeup_of(spot: Spot) -> Camera {
  left = (layout.arena(spot).x - closeup_width / 2.0).clamp(0.0, layout.width - closeup_width)
  Camera {
    corner: xy(left, layout.height * (1.0 - closeup_width / layout.width)),
    width: closeup_width,
  }
}
