// A flat picture of a sheet. Its holes show whatever the style sheet puts behind it.
import browser
import ../baking/sheet { Sheet, cells }
import ../rules/stencil { margin_per_cell }

const paper_color: [u8; 3] = [0xb2, 0xb8, 0xe6]

pub view SheetPicture(paper: Sheet, ...canvas) {
  var drawn: HTMLCanvasElement? = none

  task repaint {
    restart on paper, @drawn is none

    if @drawn is some(canvas) { paint(canvas, paper) }
  }

  <canvas
    class="sheet"
    width={cells.width}
    height={cells.height}
    on.mount={@drawn = element}
    ...
  ></canvas>
}

fn paint(canvas: HTMLCanvasElement, paper: Sheet) {
  pen = canvas.get_context("2d") else return
  var pixels = List<u8>()
  for index in 0..cells.size() {
    cover = paper.margin(cells.cell_at(index)) * 255 / margin_per_cell + 128
    pixels.extend(paper_color)
    pixels.push(u8(cover.clamp(0, 255)))
  }

  pen.put_image_data(ImageData(Uint8ClampedArray(pixels), cells.width), 0, 0)
}
