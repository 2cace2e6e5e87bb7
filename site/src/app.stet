import browser
import ./paint/body { paint_cat }
import ./paint/fur { fur_of }
import ./paint/pen { placed }
import ./paint/room { paint_room }
import ./rules/cats { Cat }
import ./rules/litter { Litter }
import ./scene/layout
import ./scene/pose { Stance }

fn draw(canvas: HTMLCanvasElement) {
  pen = canvas.get_context("2d") else return
  litter = Litter(0)
  pen.scale(1.3, 1.3)
  paint_room(pen, 0.0)
  for cat in Cat.all {
    (bed, size) = (layout.bed(cat), layout.scale(cat, 0.0))
    placed(
      pen,
      bed,
      size,
      size,
      () => paint_cat(pen, fur_of(litter.coat(cat)), Stance.curl.pose(), :asleep, cat == :elder),
    )
  }
}

view Page() {
  <canvas
    width="1248"
    height="702"
    role="img"
    aria-label="The playroom"
    on.mount={draw(element)}
  ></canvas>
}
