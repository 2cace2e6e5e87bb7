import browser
import ../paint/fur { fur_of }
import ../paint/head { paint_head }
import ../paint/pen { placed }
import ../paint/visitors { paint_family }
import ../rules/families { Family }
import ../rules/litter { Coat }
import ../scene/point { xy }
import ../scene/pose { Face }

// A cat's face. It's only decoration, since the cat's name is always beside it.
pub view Portrait(coat: Coat, face: Face = :calm) {
  <canvas
    class="portrait"
    width="160"
    height="160"
    aria-hidden="true"
    key={(coat, face)}
    on.mount={paint(element, coat, face)}
  ></canvas>
}

fn paint(canvas: HTMLCanvasElement, coat: Coat, face: Face) {
  pen = canvas.get_context("2d") else return
  placed(pen, xy(78, 96), 2.3, 2.3, () => paint_head(pen, fur_of(coat), face))
}

// A family's picture, which always has its name beside it too.
pub view FamilyPortrait(family: Family) {
  <canvas
    class="portrait"
    width="160"
    height="160"
    aria-hidden="true"
    key={family}
    on.mount={
      pen = element.get_context("2d") else return
      placed(pen, xy(0, 0), 1.6, 1.6, () => paint_family(pen, family))
    }
  ></canvas>
}
