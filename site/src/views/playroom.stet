// The canvas, and the loop that keeps it moving.
import browser
import ../paint/pen { Pen }
import ../paint/picture { paint_empty_spots, paint_names, paint_playroom, paint_remark_over }
import ../paint/room { paint_bunting }
import ../rules/cats { Cat, Spot, kittens }
import ../scene/camera { Camera }
import ../scene/layout
import ../scene/point { Point, xy }
import ../scene/remarks { remark_of }
import ../scene/stage { Stage }
import ../state/game
import ../state/planning
import ../state/watching
import ./direction { cue_for }
import ./hand { Target }
import ./landmarks { bring_into_sight }

var stage = Stage(cat => cue_for(cat, 0.0))
var camera = Camera {}

pub view Playroom() {
  <canvas
    id="playroom"
    role="img"
    aria-label="The playroom"
    class.hovering={planning.can_plan and hand.hovered is not none}
    on.mount={
      listen(element)
      await animate(element)
    }
    on.pointerdown={hand.press(event, point_of(event), target_of(event))}
    on.pointermove={hand.move(event, point_of(event), target_of(event))}
    on.pointerup={hand.release(event)}
    on.pointercancel={hand.cancel(event)}
    on.pointerleave={hand.leave()}
  ></canvas>
}

fn listen(canvas: HTMLCanvasElement) {
  canvas.on_touchstart(touch => hand.settle_touch(touch), passive: false)

  // Turning a phone can push the commentary off its screen.
  window.match_media("(orientation: landscape)").on_change(_ => {
    if watching.playback is not none { bring_into_sight(:scene) }
  })
}

fn point_of(event: PointerEvent) -> Point {
  @camera.corner + xy(event.x, event.y) * (@camera.width / max(event.width, 1.0))
}

fn target_of(event: PointerEvent) -> Target? {
  point = point_of(event)
  if @stage.cat_at(point) is some(cat) { return Target.cat(cat) }
  Target.spot(try layout.spot_at(point))
}

fn animate(canvas: HTMLCanvasElement) {
  pen = canvas.get_context("2d") else return
  var last_frame = await Window.next_frame()
  loop {
    draw(canvas, pen)
    now = await Window.next_frame()

    // A hidden tab gets no frames, and shouldn't make up for them when it's shown again.
    advance(min(now - last_frame, 250.0) / 1000.0 * watching.pace())
    last_frame = now
  }
}

fn advance(seconds: F64) {
  watching.pass_time(seconds, game.whole_diary.meetings)
  cues = Cat.all.map(cat => cue_for(cat, @stage.clock))
  @stage.advance(cues, seconds)
  @camera.follow(closeup(), seconds)
}

// The camera moves in on a meeting, unless the person has asked for less motion.
fn closeup() -> Spot? {
  if Window.matches_media("(prefers-reduced-motion: reduce)") { return none }
  watching.playback?.meeting.occasion.spot
}

fn draw(canvas: HTMLCanvasElement, pen: Pen) {
  shown_width = max(F64(canvas.client_width), 1.0)
  pixels = (shown_width * min(window.device_pixel_ratio, 2.0)).to_int_clamped(1, 4096)
  if canvas.width != pixels {
    canvas.width = pixels
    canvas.height = (F64(pixels) * layout.height / layout.width).to_int_clamped(1, 4096)
  }

  scale = F64(pixels) / @camera.width
  pen.set_transform(scale, 0, 0, scale, -@camera.corner.x * scale, -@camera.corner.y * scale)
  paint_playroom(pen, @stage, game.litter, game.room, direction.in_baskets)
  if planning.can_plan { paint_empty_spots(pen, game.room.toys) }
  if game.scene is :lineup { paint_bunting(pen, @stage.clock) }
  draw_labels(pen, max(1.0, 0.72 * @camera.width / shown_width))
}

fn draw_labels(pen: Pen, zoom: F64) {
  paint_names(pen, @stage, game.litter, named_cats(), zoom)
  playback = watching.playback else return
  meeting = playback.meeting
  for cat in [meeting.occasion.host, meeting.occasion.guest] {
    remark = remark_of(meeting, cat, playback.phase, watching.progress()) else continue
    paint_remark_over(pen, @stage, cat, remark, zoom)
  }
}

fn named_cats() -> List<Cat> {
  match game.scene {
    :meeting(playback) =>
      Cat.all.filter(cat => playback.phase == :approach and playback.meeting.occasion.includes(cat))
    :lineup => kittens
    :plan => Cat.all.filter(cat => game.room.playmates.has(cat) or hand.hovered == Target.cat(cat))
  }
}
