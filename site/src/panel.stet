// The sample panel as pixels, and the bytes that show it under a given stack.
import ./color { Color, Paint }
import ./order { Role }
import ./spot { Picture, Spot }
import ./stack { Settings }

// Many pixels are alike on every layer, so each kind of spot is kept once, and `pixels` has its
// index, row by row. Painting a stack then takes a few hundred blends, whatever the panel's size.
pub type Panel {
  pub readonly width: Size,
  pub readonly spots: List<Spot> = [],
  pub readonly pixels: List<u16> = [],
}
  claim every index in @pixels { index < @spots.size }
  claim every index in 0..@spots.size {
    any pixel in @pixels { pixel == index }
  }

pub fn Panel.new(width: Size) -> Panel { Panel { width } }

pub fn Panel.height(self) -> Size { @pixels.size / @width }

pub fn Panel.add_pixel(edit self, spot: Spot) {
  if @pixels.last() is some(index) and @spots[index] == spot {
    @pixels.push(index)
  } else if @spots.find(spot) is some(index) {
    @pixels.push(u16(index))
  } else {
    @pixels.push(u16(@spots.size))
    @spots.push(spot)
  }
}

// The red, green, blue and opacity of each pixel, as a canvas takes them.
pub fn Panel.render(self, picture: Picture) -> List<u8> {
  claim result.size == 4 * @pixels.size
  claim every i, index in @pixels {
    paint_at(result, i) == Paint { color: picture.color_of(@spots[index]) }
  }

  @bytes(@spots.map(spot => Paint { color: picture.color_of(spot) }))
}

// Whether the two pictures plainly differ, on at least 2% of the pixels.
pub fn Panel.tells_apart(self, a: Picture, b: Picture) -> Bool {
  claim if result { @render(a) != @render(b) }

  stands_out = @spots.map(spot => a.color_of(spot).stands_out_from(b.color_of(spot)))
  area = @pixels.count(index => stands_out[index])
  area > 0 and 50 * area >= @pixels.size
}

pub fn Panel.render_layer(self, role: Role, settings: Settings, shade: Color) -> List<u8> {
  @bytes(@spots.map(spot => spot.paint(role, settings, shade)))
}

// `paints` has the paint for each of `spots`.
fn Panel.bytes(self, paints: [Paint]) -> List<u8> {
  require paints.size == @spots.size
  claim result.size == 4 * @pixels.size
  claim every i, index in @pixels { paint_at(result, i) == paints[index] }

  var bytes = List.filled(4 * @pixels.size, u8(0))
  for i, index in @pixels {
    paint = paints[index]
    bytes[4 * i] = paint.color.red
    bytes[4 * i + 1] = paint.color.green
    bytes[4 * i + 2] = paint.color.blue
    bytes[4 * i + 3] = paint.alpha
  }

  bytes
}

pub spec fn paint_at(bytes: [u8], pixel: Int) -> Paint {
  color = Color { red: bytes[4 * pixel], green: bytes[4 * pixel + 1], blue: bytes[4 * pixel + 2] }
  Paint { color, alpha: bytes[4 * pixel + 3] }
}
