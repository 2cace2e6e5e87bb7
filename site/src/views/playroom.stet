// The canvas, and the loop that keeps it moving.
import browser
import ../game
import ../paint/pen { Pen }
import ../paint/picture { paint_names, paint_playroom }
import ../rules/cats { Cat }
import ../scene/actor { Cue }
import ../scene/idle
import ../scene/layout
import ../scene/stage { Stage }

var stage = Stage(cat => cue_for(cat, 0.0))

fn cue_for(cat: Cat, clock: F64) -> Cue {
  if game.plan.playmates.has(cat) { idle.waiting(cat, clock) } else { idle.napping(cat) }
}

fn animate(canvas: HTMLCanvasElement) {
  pen = canvas.get_context("2d") else return
  var last_frame = await Window.next_frame()
  loop {
    draw(canvas, pen)
    now = await Window.next_frame()

    // A hidden tab gets no frames, and shouldn't make up for them when it's shown again.
    seconds = min(now - last_frame, 250.0) / 1000.0
    last_frame = now
    cues = Cat.all.map(cat => cue_for(cat, @stage.clock))
    @stage.advance(cues, seconds)
  }
}

fn draw(canvas: HTMLCanvasElement, pen: Pen) {
  shown_width = max(F64(canvas.client_width), 1.0)
  pixels = (shown_width * min(window.device_pixel_ratio, 2.0)).to_int_clamped(1, 4096)
  if canvas.width != pixels {
    canvas.width = pixels
    canvas.height = (F64(pixels) * layout.height / layout.width).to_int_clamped(1, 4096)
  }

  scale = F64(pixels) / layout.width
  pen.set_transform(scale, 0, 0, scale, 0, 0)
  paint_playroom(pen, @stage, game.litter, game.plan.toys)
  paint_names(pen, @stage, game.litter, game.plan.playmates, max(1.0, 720.0 / shown_width))
}

pub view Playroom() {
  <canvas
    id="playroom"
    role="img"
    aria-label="The playroom"
    on.mount={await animate(element)}
  ></canvas>
}
