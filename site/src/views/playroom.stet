// The canvas, and the loop that keeps it moving.
import browser
import ../game
import ../paint/pen { Pen }
import ../paint/picture { paint_names, paint_playroom, paint_remark_over }
import ../paint/room { paint_bunting }
import ../rules/cats { Cat, Spot, kittens }
import ../rules/season { has_elder_left }
import ../scene/actor { Cue }
import ../scene/camera { Camera }
import ../scene/choreography { cue_in }
import ../scene/idle
import ../scene/layout
import ../scene/remarks { remark_of }
import ../scene/stage { Stage }

var stage = Stage(cat => cue_for(cat, 0.0))
var camera = Camera {}

fn cue_for(cat: Cat, clock: F64) -> Cue {
  if game.meeting is some(meeting) and game.playback is some(playback) {
    if meeting.occasion.includes(cat) {
      return cue_in(meeting, cat, playback.phase, game.progress())
    }

    so_far = game.whole_diary.meetings[..playback.at]
    if cat == :elder and has_elder_left(so_far, meeting.occasion.day) { return idle.napping(cat) }
    if game.room.playmates.has(cat) { return idle.watching(cat, meeting.occasion.spot) }
  }

  if is_party() { return idle.posing(cat, game.diary.is_gentle(cat), clock) }
  if game.room.playmates.has(cat) { idle.waiting(cat, clock) } else { idle.napping(cat) }
}

fn is_party() -> Bool { game.is_adoption_day and game.playback is none }

// The camera moves in on a meeting, unless the person has asked for less motion.
fn closeup() -> Spot? {
  if Window.matches_media("(prefers-reduced-motion: reduce)") { return none }
  game.meeting?.occasion.spot
}

fn animate(canvas: HTMLCanvasElement) {
  pen = canvas.get_context("2d") else return
  var last_frame = await Window.next_frame()
  loop {
    draw(canvas, pen)
    now = await Window.next_frame()

    // A hidden tab gets no frames, and shouldn't make up for them when it's shown again.
    seconds = min(now - last_frame, 250.0) / 1000.0 * game.pace()
    last_frame = now
    game.pass_time(seconds)
    cues = Cat.all.map(cat => cue_for(cat, @stage.clock))
    @stage.advance(cues, seconds)
    @camera.follow(closeup(), seconds)
  }
}

fn draw(canvas: HTMLCanvasElement, pen: Pen) {
  shown_width = max(F64(canvas.client_width), 1.0)
  pixels = (shown_width * min(window.device_pixel_ratio, 2.0)).to_int_clamped(1, 4096)
  if canvas.width != pixels {
    canvas.width = pixels
    canvas.height = (F64(pixels) * layout.height / layout.width).to_int_clamped(1, 4096)
  }

  scale = F64(pixels) / @camera.width
  pen.set_transform(scale, 0, 0, scale, -@camera.corner.x * scale, -@camera.corner.y * scale)
  paint_playroom(pen, @stage, game.litter, game.room.toys)
  if is_party() { paint_bunting(pen, @stage.clock) }
  draw_labels(pen, max(1.0, 0.8 * @camera.width / shown_width))
}

fn draw_labels(pen: Pen, zoom: F64) {
  (some(meeting), some(playback)) = (game.meeting, game.playback) else {
    named = if is_party() { kittens } else { game.room.playmates }
    return paint_names(pen, @stage, game.litter, named, zoom)
  }

  pair = [meeting.occasion.host, meeting.occasion.guest]
  if playback.phase == :approach { paint_names(pen, @stage, game.litter, pair, zoom) }
  for cat in pair {
    remark = remark_of(meeting, cat, playback.phase, game.progress()) else continue
    paint_remark_over(pen, @stage, cat, remark, zoom)
  }
}

pub view Playroom() {
  <canvas
    id="playroom"
    role="img"
    aria-label="The playroom"
    on.mount={await animate(element)}
  ></canvas>
}
