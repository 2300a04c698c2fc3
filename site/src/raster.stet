// Turns a drawing into the pixels of a Panel.
import ./panel { Panel }
import ./path { Outline, Point, crossings, distance_to_piece }
import ./spot { Hue, Scenery, Spot }

// These lengths are in the drawing's own units.
const outline_radius = 1.6
const halo_width = 1.7
const widest_spill = 8.5
const far = 99.0

// A line's soft edge has this many steps, which keeps the kinds of spot few.
const ink_steps = 5.0

// A drawing is a list of marks, from back to front.
pub type Mark =
  | scenery(Scenery, Outline)
  | shape(Hue, Outline)                  // It's outlined in ink, and covers the marks behind it.
  | patch(Hue, Outline)                  // It has no outline, and stays inside the latest shape.
  | line(radius: F64, outline: Outline)  // It tapers at both ends.
  | blot(Outline)
  | shade(Outline)
  | light(Outline)

// The part of a drawing to show: its top left corner, the pixels to a unit, and its size in pixels.
pub data Frame { left: F64 = 0.0, top: F64 = 0.0, scale: F64, width: u16, height: u16 }

// Each list has an item for each pixel.
type Raster {
  frame: Frame,
  scenery: List<Scenery>,
  hues: List<Hue?>,
  // The number of the shape that covers the pixel, counting from 1, or 0 outside them all.
  shapes: List<u16>,
  // The distance to the edge of the nearest line, which is negative under it.
  from_ink: List<F64>,
  shaded: List<Bool>,
  lit: List<Bool>,
  latest_shape: u16 = 0,
}

pub fn rasterize(marks: [Mark], frame: Frame) -> Panel {
  size = Int(frame.width) * frame.height
  var raster = Raster {
    frame,
    scenery: List.filled(size, Scenery.sky),
    hues: List<Hue?>.filled(size, none),
    shapes: List.filled(size, u16(0)),
    from_ink: List.filled(size, far),
    shaded: List.filled(size, false),
    lit: List.filled(size, false),
  }

  for mark in marks { raster.draw(mark) }

  var panel = Panel(frame.width)
  for at in 0..size { panel.add_pixel(raster.spot(at)) }
  panel
}

fn Raster.spot(self, at: Int) -> Spot {
  coverage = (0.5 - @from_ink[at] * @frame.scale / 1.5).clamp(0.0, 1.0)
  Spot {
    scenery: @scenery[at],
    hue: @hues[at],
    is_outside: @shapes[at] == 0 and @hues[at] is not none,
    ink: u8(((coverage * ink_steps).round() * 255.0 / ink_steps).to_int_clamped(0, 255)),
    is_by_line: @from_ink[at] < halo_width,
    is_shaded: @shaded[at],
    is_lit: @lit[at],
  }
}

fn Raster.draw(edit self, mark: Mark) {
  frame = @frame
  match mark {
    :scenery(scenery, outline) => frame.each_inside(outline, at => @scenery[at] = scenery)
    :shape(hue, outline) => @draw_shape(hue, outline)
    :patch(hue, outline) => frame.each_inside(outline, at => {
      if @shapes[at] == @latest_shape { @hues[at] = hue }
    })
    :line(radius, outline) => @draw_ink(outline, along => radius * taper(along))
    :blot(outline) => {
      frame.each_inside(outline, at => @from_ink[at] = -far)
      @draw_ink(outline, _ => 0.5)
    }
    :shade(outline) => frame.each_inside(outline, at => @shaded[at] = true)
    :light(outline) => frame.each_inside(outline, at => @lit[at] = true)
  }
}

fn Raster.draw_shape(edit self, hue: Hue, outline: [Point]) {
  frame = @frame
  @latest_shape += 1
  frame.each_inside(outline, at => {
    (@shapes[at], @hues[at], @from_ink[at]) = (@latest_shape, hue, far)
    (@shaded[at], @lit[at]) = (false, false)
  })

  // A sloppy fill wanders in and out as it follows the outline.
  for i in 1..outline.size {
    reach = widest_spill * (0.78 + 0.22 * (outline[i].x * 0.13 + outline[i].y * 0.17).sin())
    frame.each_near(outline[i - 1], outline[i], reach, (at, _) => {
      if @shapes[at] == 0 { @hues[at] = hue }
    })
  }

  // The line swells and thins, as a pen's does.
  @draw_ink(outline, along => outline_radius * (1.0 + 0.18 * (along * 19.0).sin()))
}

// `radius_at` is given how far along the line it is, from 0 to 1.
fn Raster.draw_ink(edit self, outline: [Point], radius_at: fn(F64) -> F64) {
  frame = @frame
  for i in 1..outline.size {
    radius = radius_at((F64(i) - 0.5) / F64(outline.size - 1))
    frame.each_near(outline[i - 1], outline[i], radius + halo_width, (at, distance) => {
      @from_ink[at] = min(@from_ink[at], distance - radius)
    })
  }
}

fn taper(along: F64) -> F64 { 0.4 + 2.4 * along * (1.0 - along) }

// The first column or row whose middle is at or past this place in the drawing.
fn Frame.column(self, x: F64) -> Int { ((x - @left) * @scale).round().to_int_clamped(0, @width) }

fn Frame.row(self, y: F64) -> Int { ((y - @top) * @scale).round().to_int_clamped(0, @height) }

// The place in the drawing of a column's or a row's middle.
fn Frame.x(self, column: Int) -> F64 { @left + (F64(column) + 0.5) / @scale }

fn Frame.y(self, row: Int) -> F64 { @top + (F64(row) + 0.5) / @scale }

fn Frame.each_inside(self, outline: [Point], visit: fn(Int)) {
  for row in 0..Int(@height) {
    for span in crossings(outline, @y(row)).chunks(2) {
      for column in @column(span[0])..@column(span[1]) { visit(row * @width + column) }
    }
  }
}

// Visits each pixel within `reach` of the piece from `a` to `b`, and gives its distance.
fn Frame.each_near(self, a: Point, b: Point, reach: F64, visit: fn(Int, F64)) {
  for row in @row(min(a.y, b.y) - reach)..@row(max(a.y, b.y) + reach) {
    for column in @column(min(a.x, b.x) - reach)..@column(max(a.x, b.x) + reach) {
      distance = distance_to_piece(@x(column), @y(row), a, b)
      if distance < reach { visit(row * @width + column, distance) }
    }
  }
}
