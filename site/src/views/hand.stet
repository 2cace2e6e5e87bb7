// The carer's hand on the canvas. It taps a cat or a toy, or carries a cat by the scruff.
import browser
import widgets/toasts
import ../rules/cats { Cat, Spot, Toy }
import ../scene/actor { Cue }
import ../scene/layout
import ../scene/point { Point, xy }
import ../scene/pose { Face }
import ../state/game
import ../state/planning

pub type Target = cat(Cat) | spot(Spot)

data Grip { target: Target, pointer_id: Int, start: Point, now: Point, has_moved: Bool = false }

// A press that strays further than this is a drag, and not a tap.
const slack = 12.0

var grip: Grip? = none
pub var hovered: Target? = none

pub fn press(event: PointerEvent, point: Point, target: Target?) {
  if event.button != 0 or @grip is not none or not planning.can_plan { return }
  @grip = Grip { target: target else return, pointer_id: event.id, start: point, now: point }
}

// This comes just after a finger's press. A finger on a cat holds the page still. Any other may
// scroll it, and the browser then cancels the press. A touch that can't be prevented has landed on
// a page that's still gliding, and only means to stop it or send it on.
pub fn settle_touch(touch: TouchEvent) {
  if not touch.cancelable {
    @grip = none
  } else if @grip?.target is some(:cat(_)) {
    touch.prevent_default()
  }
}

pub fn move(event: PointerEvent, point: Point, target: Target?) {
  @hovered = target
  if edit @grip is some(grip) and grip.pointer_id == event.id {
    grip.now = point
    if (point - grip.start).length() > slack { grip.has_moved = true }
  }
}

pub fn release(event: PointerEvent) {
  held = @grip else return
  if held.pointer_id != event.id { return }

  @grip = none
  if not planning.can_plan { return }
  match held.target {
    :cat(cat) if held.has_moved => put(cat, is_playing: lands_on_floor(cat, held.now))
    :cat(cat) => put(cat, is_playing: not game.room.playmates.has(cat))
    :spot(spot) => if not held.has_moved {
      planning.set_toy(spot, next_toy(game.room.toys.at(spot)))
    }
  }
}

pub fn cancel(event: PointerEvent) {
  if @grip?.pointer_id == event.id { @grip = none }
}

pub fn leave() { @hovered = none }

fn put(cat: Cat, is_playing: Bool = true) {
  if is_playing and not planning.can_join(cat) {
    toasts.show("{game.litter.name(cat)} won't come down without a sardine.")
  }

  planning.set_playing(cat, is_playing)
}

fn next_toy(toy: Toy) -> Toy { Toy.all[(Int(toy) + 1) % Toy.all.size] }

// Whether a cat that's let go with the hand at this point has been put down to play. Over the
// sofa's cushions its paws hang as low as the floor, but the carer means the sofa.
fn lands_on_floor(cat: Cat, point: Point) -> Bool {
  paws_at(cat, point).y > layout.floor_top and not layout.is_over_sofa(point)
}

// Where the paws of a cat that's held at this point are.
fn paws_at(cat: Cat, point: Point) -> Point {
  inside = xy(point.x.clamp(20.0, layout.width - 20.0), point.y.clamp(20.0, layout.height - 60.0))
  inside + xy(0, 62.0 * layout.scale(cat, inside.y))
}

// The cue for a cat that's being carried.
pub fn cue_for(cat: Cat) -> Cue? {
  held = try @grip
  if held.target != :cat(cat) or not held.has_moved or not planning.can_plan { return none }

  face = if cat == :elder { Face.haughty } else { Face.keen }
  Cue { place: paws_at(cat, held.now), stance: :dangle, face, is_exact: true }
}
