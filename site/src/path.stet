// Outlines, written as in SVG and flattened into short straight pieces.
import math { tau }

const pieces_in_curve = 20
const pieces_in_oval = 40

pub data Point { x: F64, y: F64 }

pub type Outline = List<Point>

// Reads SVG's commands M, L, C and Z, with a space between all the words. It's only given the
// drawing in this project, so a mistake panics.
pub fn path(text: Str) -> Outline {
  var points = Outline(), numbers = List<F64>(), command: Text = "M"
  for word in text.words() {
    if word.to_float() is some(number) { numbers.push(number) } else { command = word }
    match (command[..], numbers[..]) {
      ("M" | "L", [x, y]) => points.push(Point { x, y })
      ("C", [x1, y1, x2, y2, x, y]) => {
        start = points.last() else panic("A curve needs a point to start from.")
        points += curve(start, Point { x: x1, y: y1 }, Point { x: x2, y: y2 }, Point { x, y })
      }
      ("Z", []) => points.push(points[0])
      else => continue
    }

    numbers.clear()
  }

  if not numbers.is_empty() { panic("A path has numbers left over.") }
  points
}

// The points of a cubic Bézier curve, after its first.
fn curve(a: Point, b: Point, c: Point, d: Point) -> Outline {
  List.filled_by(pieces_in_curve, i => {
    t = F64(i + 1) / F64(pieces_in_curve)
    middle = between(b, c, t)
    between(between(between(a, b, t), middle, t), between(middle, between(c, d, t), t), t)
  })
}

fn between(a: Point, b: Point, t: F64) -> Point {
  Point { x: a.x + (b.x - a.x) * t, y: a.y + (b.y - a.y) * t }
}

pub fn oval(x: F64, y: F64, across: F64, down: F64) -> Outline {
  List.filled_by(pieces_in_oval + 1, i => {
    angle = tau * F64(i) / F64(pieces_in_oval)
    Point { x: x + across * angle.cos(), y: y + down * angle.sin() }
  })
}

// Where the level line at `y` crosses the outline, from left to right. It's inside the outline
// between the first and the second, the third and the fourth, and so on.
pub fn crossings(outline: [Point], y: F64) -> List<F64> {
  var found = List<F64>()
  for i, a in outline {
    b = outline[(i + 1) % outline.size]
    if (a.y <= y) != (b.y <= y) { found.push(a.x + (b.x - a.x) * (y - a.y) / (b.y - a.y)) }
  }

  found.sort_with((a, b) => a < b)
  found
}

// How far (x, y) is from the straight piece between `a` and `b`.
pub fn distance_to_piece(x: F64, y: F64, a: Point, b: Point) -> F64 {
  (across, down) = (b.x - a.x, b.y - a.y)
  squared = across * across + down * down
  along = if squared == 0.0 { 0.0 } else { ((x - a.x) * across + (y - a.y) * down) / squared }
  t = along.clamp(0.0, 1.0)
  (off_x, off_y) = (x - a.x - across * t, y - a.y - down * t)
  (off_x * off_x + off_y * off_y).sqrt()
}
