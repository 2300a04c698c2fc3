// Shows the sample panel on a canvas.
import browser
import ./color { Color }
import ./order { Role }
import ./panel { Panel }
import ./question { Question, Shade }
import ./sample { Shot, draw_panel }
import ./spot { Picture }
import ./stack { Settings }

live wide = draw_panel(:wide)
live close_up = draw_panel(:close_up)
live small = draw_panel(:small)

// `width` is in the canvas's own pixels, and should be about twice the width that it's shown at.
pub view PictureCanvas(picture: Picture, label: Str, shot: Shot = :wide, width: Int = 640) {
  <canvas
    class="picture"
    key={(copy picture, shot)}
    width={width}
    height={width * 3 / 4}
    role="img"
    aria-label={label}
    on.mount={await keep_showing(element, shot, () => render(picture, shot))}
  ></canvas>
}

// One layer by itself, which is see-through wherever it has no paint.
pub view LayerCanvas(role: Role, settings: Settings, shade: Color, width: Int = 144) {
  <canvas
    class="layer"
    key={(role, settings, shade)}
    width={width}
    height={width * 3 / 4}
    aria-hidden="true"
    on.mount={await keep_showing(element, :small, () => @small.render_layer(role, settings, shade))}
  ></canvas>
}

// The color that the question's shadows are painted in, for someone whose paint is `own`.
pub fn shade_for(question: Question, own: Color) -> Shade {
  with_panel(question.check.topic.shot, panel => question.shade_for(own, panel))
}

fn render(picture: Picture, shot: Shot) -> List<u8> {
  with_panel(shot, panel => panel.render(picture))
}

// This lends the shot's panel, since returning it would copy every pixel.
fn with_panel<T: Owned>(shot: Shot, work: fn(Panel) -> T) -> T {
  match shot {
    :wide => work(@wide)
    :close_up => work(@close_up)
    :small => work(@small)
  }
}

// A browser may wipe a canvas, as when it's short of memory, and leaves the page to paint it again.
fn keep_showing(canvas: HTMLCanvasElement, shot: Shot, bytes: fn() -> List<u8>) {
  loop {
    show(canvas, bytes(), shot)
    _ = await canvas.next_contextrestored()
  }
}

// The bytes go by way of a second canvas, since shrinking them by CSS alone breaks up thin lines.
fn show(canvas: HTMLCanvasElement, bytes: [u8], shot: Shot) {
  (width, height) = (Int(shot.frame.width), Int(shot.frame.height))
  full_size = OffscreenCanvas(width, height)
  source = full_size.get_context("2d") else return
  source.put_image_data(ImageData(bytes, width, height), 0, 0)

  pen = canvas.get_context("2d") else return
  pen.image_smoothing_quality = :high
  pen.draw_image(full_size, 0, 0, canvas.width, canvas.height)
}
