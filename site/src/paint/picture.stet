// Puts the room, the toys and the cats together, from back to front.
import browser
import ../rules/cats { Cat, Spot }
import ../rules/litter { Litter }
import ../rules/season { Plan, Toys }
import ../scene/layout
import ../scene/point { xy }
import ../scene/pose { Face }
import ../scene/remarks { Remark }
import ../scene/stage { Stage }
import ./body { paint_cat }
import ./fur { fur_of }
import ./labels { paint_remark, paint_tag }
import ./pen { Pen, oval, placed }
import ./room { paint_room }
import ./toys {
  paint_basket_back, paint_basket_front, paint_empty_spot, paint_sardine, paint_toy_back,
  paint_toy_front,
}

type Piece = cat(Cat) | toy_back(Spot) | toy_front(Spot) | basket_back(Cat) | basket_front(Cat)

pub fn paint_playroom(pen: Pen, stage: Stage, litter: Litter, room: Plan, in_baskets: [Cat]) {
  toys = room.toys
  paint_room(pen, stage.clock)
  if room.playmates.has(:elder) {
    placed(pen, layout.seat(:elder) + xy(8, 52), 1, 1, () => paint_sardine(pen))
  }

  pieces = Cat.all.map(cat => Piece.cat(cat))
    + Spot.all.flat_map(spot => [Piece.toy_back(spot), Piece.toy_front(spot)])
    + in_baskets.flat_map(cat => [Piece.basket_back(cat), Piece.basket_front(cat)])
  for piece in pieces.sorted_by(piece => depth(stage, piece)) {
    match piece {
      :cat(cat) => paint_actor(pen, stage, litter, cat)
      :toy_back(spot) =>
        placed(pen, layout.toy_place(spot), 1, 1, () => paint_toy_back(pen, toys.at(spot)))
      :toy_front(spot) => {
        swing = string_swing(stage, spot)
        placed(pen, layout.toy_place(spot), 1, 1, () => paint_toy_front(pen, toys.at(spot), swing))
      }
      :basket_back(cat) => under(pen, cat, () => paint_basket_back(pen))
      :basket_front(cat) => under(pen, cat, () => paint_basket_front(pen))
    }
  }
}

// Draws at a kitten's place in the lineup, and to its size.
fn under(pen: Pen, cat: Cat, draw: fn()) {
  place = layout.lineup(cat)
  size = layout.scale(cat, place.y)
  placed(pen, place, size, size, draw)
}

// The string dances while a cat is right beside it.
fn string_swing(stage: Stage, spot: Spot) -> F64 {
  is_batted = stage.actors.any(actor => (actor.place - layout.toy_place(spot)).length() < 52.0)
  if is_batted { (stage.clock * 9.0).sin() * 18.0 } else { (stage.clock * 2.0).sin() * 5.0 }
}

fn depth(stage: Stage, piece: Piece) -> F64 {
  match piece {
    :cat(cat) => stage.actor(cat).place.y
    :toy_back(spot) => layout.toy_place(spot).y - 14.0
    :toy_front(spot) => layout.toy_place(spot).y + 8.0
    :basket_back(cat) => layout.lineup(cat).y - 14.0
    :basket_front(cat) => layout.lineup(cat).y + 8.0
  }
}

fn paint_actor(pen: Pen, stage: Stage, litter: Litter, cat: Cat) {
  actor = stage.actor(cat)
  size = layout.scale(cat, actor.place.y)
  oval(pen, actor.place, 34.0 * size, 6.0 * size, "#4a332826")

  is_blinking = actor.face == :calm and (stage.clock + F64(Int(cat)) * 1.3).floor_mod(4.1) < 0.13
  face = if is_blinking { Face.asleep } else { actor.face }

  // A cat that's turning round never gets thinner than this.
  across = max(actor.facing.abs(), 0.55).copysign(actor.facing)
  placed(
    pen,
    actor.place - xy(0, actor.lift),
    size * across,
    size,
    () => paint_cat(pen, fur_of(litter.coat(cat)), actor.pose, face, cat == :elder),
  )
}

pub fn paint_empty_spots(pen: Pen, toys: Toys) {
  for spot in Spot.all {
    if toys.at(spot) == :bare {
      placed(pen, layout.toy_place(spot), 1, 1, () => paint_empty_spot(pen))
    }
  }
}

pub fn paint_names(pen: Pen, stage: Stage, litter: Litter, named: [Cat], zoom: F64) {
  for cat in named {
    actor = stage.actor(cat)
    paint_tag(pen, actor.place + xy(0, 6.0 + 10.0 * zoom), zoom, litter.name(cat))
  }
}

pub fn paint_remark_over(pen: Pen, stage: Stage, cat: Cat, remark: Remark, zoom: F64) {
  actor = stage.actor(cat)
  head = xy(actor.pose.head.x * actor.facing, min(actor.pose.head.y, -60.0) - 36.0)
  place = actor.place + head * layout.scale(cat, actor.place.y) - xy(0, actor.lift)
  placed(pen, place, zoom, zoom, () => paint_remark(pen, remark, stage.clock))
}
