import ./helpers { stack_of, usual }
import ./path { path }
import ./spot { Picture }

const frame = Frame { scale: 2.0, width: 120, height: 80 }

fn square() -> Mark { :shape(:fur, path("M 10 10 L 30 10 L 30 30 L 10 30 Z")) }

fn spot_at(panel: Panel, x: Int, y: Int) -> Spot { panel.spots[panel.pixels[y * panel.width + x]] }

test "a shape has its color inside, ink on its edge and a spill past that" {
  panel = rasterize([square()], frame)
  expect (panel.width, panel.height()) == (120, 80)
  expect spot_at(panel, 40, 40) == Spot { hue: :fur }
  expect spot_at(panel, 20, 40) == Spot { hue: :fur, ink: 255, is_by_line: true }
  expect spot_at(panel, 25, 40) == Spot { hue: :fur, is_by_line: true }
  expect spot_at(panel, 12, 40) == Spot { hue: :fur, is_outside: true }
  expect spot_at(panel, 2, 40) == Spot {}
}

test "a shape in front covers the ink and the shade behind it" {
  everywhere = path("M 0 0 L 60 0 L 60 40 L 0 40 Z")
  front = Mark.shape(:scarf, path("M 20 4 L 50 4 L 50 36 L 20 36 Z"))
  panel = rasterize([square(), :shade(everywhere), front], frame)
  expect spot_at(panel, 60, 40) == Spot { hue: :scarf }
  expect spot_at(panel, 30, 40) == Spot { hue: :fur, is_shaded: true }
}

test "a patch stays inside its shape" {
  panel = rasterize([square(), :patch(:cream, path("M 20 0 L 60 0 L 60 40 L 20 40 Z"))], frame)
  expect [30, 50, 100].map(x => spot_at(panel, x, 40).hue) == [some(:fur), some(:cream), none]
}

test "a frame can show a part of the drawing, enlarged" {
  panel = rasterize([square()], Frame { left: 15.0, top: 15.0, scale: 4.0, width: 40, height: 40 })
  expect panel.spots == [Spot { hue: :fur }]
}

test "a rendered panel has four bytes for each pixel, row by row" {
  bytes = rasterize([square()], frame).render(Picture { stack: stack_of(usual) })
  middle = 4 * (40 * 120 + 40)
  expect bytes.size == 4 * 120 * 80
  expect bytes[..4] == [0xbf, 0xe4, 0xf2, 255]
  expect bytes[middle..middle + 4] == [0xee, 0x73, 0x30, 255]
}
