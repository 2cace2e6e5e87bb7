import browser
import ../paint/fur { fur_of }
import ../paint/head { paint_head }
import ../paint/pen { placed }
import ../rules/litter { Coat }
import ../scene/point { xy }
import ../scene/pose { Face }

// A cat's face. It's only decoration, since the cat's name is always beside it.
pub view Portrait(coat: Coat, face: Face = :calm) {
  <canvas
    class="portrait"
    width="160"
    height="160"
    aria-hidden="true"
    key={(coat, face)}
    on.mount={paint(element, coat, face)}
  ></canvas>
}

fn paint(canvas: HTMLCanvasElement, coat: Coat, face: Face) {
  pen = canvas.get_context("2d") else return
  placed(pen, xy(78, 96), 2.3, 2.3, () => paint_head(pen, fur_of(coat), face))
}
