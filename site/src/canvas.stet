// Shows the sample panel on a canvas.
import browser
import ./sample { Shot, draw_panel }
import ./spot { Picture }

var wide = draw_panel(:wide)
var close_up = draw_panel(:close_up)

pub view PictureCanvas(picture: Picture, label: Str, shot: Shot = :wide) {
  <canvas
    class="picture"
    key={(copy picture, shot)}
    width={shot.frame.width}
    height={shot.frame.height}
    role="img"
    aria-label={label}
    on.mount={show(
      element,
      if shot == :wide { @wide.render(picture) } else { @close_up.render(picture) },
    )}
  ></canvas>
}

fn show(canvas: HTMLCanvasElement, bytes: [u8]) {
  pen = canvas.get_context("2d") else return
  pen.put_image_data(ImageData(bytes, canvas.width, canvas.height), 0, 0)
}
