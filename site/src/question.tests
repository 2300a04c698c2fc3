import ./description { Description }
import ./helpers { order_of, usual }
import ./inquiry { Answer, Inquiry }
import ./sample { Shot, draw_panel }
import ./spot { Spot }
import ./wording { caption }

// Every question that some run of picks leads to.
fn questions_from(inquiry: Inquiry) -> List<Question> {
  question = inquiry.next_question() else return []
  var found: List<Question> = [question]
  for choice in question.choices {
    var next = inquiry
    if next.record(Answer { question, sign: choice.sign }) { found += questions_from(next) }
  }

  found
}

// How many pixels show each of the panel's spots.
fn areas(panel: Panel) -> List<Int> {
  var counts = List.filled(panel.spots.size, 0)
  for index in panel.pixels { counts[index] += 1 }
  counts
}

// Whether some channel is off by a tenth of its range.
fn plainly_differ(a: Picture, b: Picture, spot: Spot) -> Bool {
  (one, other) = (a.color_of(spot), b.color_of(spot))
  [(one.red, other.red), (one.green, other.green), (one.blue, other.blue)].any(
    ((x, y)) => (Int(x) - Int(y)).abs() > 25
  )
}

// The percentage of the panel on which the two pictures plainly differ.
fn percent_apart(panel: Panel, area_of: [Int], a: Picture, b: Picture) -> Int {
  var area = 0
  for i, spot in panel.spots {
    if plainly_differ(a, b, spot) { area += area_of[i] }
  }

  100 * area / panel.pixels.size
}

const layer_sets: List<List<Role>> = [
  Role.all,
  usual,
  [:lines, :highlights, :shadows, :flats],
  [:lines, :flats],
]

// The proof would be content with one pixel, and a person wouldn't.
test "any two choices have different captions, and plainly differ on 2% of their pixels" {
  set_time_limit(120s)
  panels = Shot.all.map(draw_panel)
  counts = panels.map(areas)
  for question in layer_sets.flat_map(roles => questions_from(Inquiry(Description {
    order: order_of(roles),
  }))) {
    check = question.check
    shot = Int(check.topic.shot)
    for later, b in question.choices {
      for a in question.choices[..later] {
        expect caption(check, a) != caption(check, b)
        expect percent_apart(
          panels[shot],
          counts[shot],
          check.picture(a.stack),
          check.picture(b.stack),
        ) >= 2
      }
    }
  }
}
