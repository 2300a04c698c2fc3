import ./color { Color, rgb, white }
import ./description { Description }
import ./helpers { every_layer_set, order_of, permutations }
import ./inquiry { Inquiry, replay }
import ./inquiry_helpers { screens_from }
import ./sample { Shot, draw_panel }
import ./spot { Spot }

// How many pixels show each of the panel's spots.
fn areas(panel: Panel) -> List<Int> {
  var counts = List.filled(panel.spots.size, 0)
  for index in panel.pixels { counts[index] += 1 }
  counts
}

// Whether some channel is off by a tenth of its range.
fn plainly_differ(one: Color, other: Color) -> Bool {
  [(one.red, other.red), (one.green, other.green), (one.blue, other.blue)].any(
    ((x, y)) => (Int(x) - Int(y)).abs() > 25
  )
}

// The percentage of the panel on which the two pictures plainly differ.
fn percent_apart(panel: Panel, area_of: [Int], a: Picture, b: Picture) -> Int {
  var area = 0
  for i, spot in panel.spots {
    if plainly_differ(a.color_of(spot), b.color_of(spot)) { area += area_of[i] }
  }

  100 * area / panel.pixels.size
}

// Whether every two of the question's pictures plainly differ on 2% of their pixels.
fn is_clear_in(shade: Color, question: Question, panel: Panel, area_of: [Int]) -> Bool {
  pictures = question.choices.map(choice => question.check.picture(choice.stack, shade))
  for later, b in pictures {
    if pictures[..later].any(a => percent_apart(panel, area_of, a, b) < 2) { return false }
  }

  true
}

test "a question keeps her color just when its pictures plainly differ, and it needs no stroke" {
  set_time_limit(300s)
  own = rgb(each(0x000000, 0x404040, 0x808080, 0xa07850, 0xee7330, 0xfefefe, 0xffffff))
  is_extreme = [rgb(0x000000), rgb(0xfefefe), white].has(own)
  panels = Shot.all.map(draw_panel)
  counts = panels.map(areas)
  for question in screens_from(Inquiry(Description.usual())).filter_map(screen => screen.question) {
    shot = Int(question.check.topic.shot)
    is_clear = is_clear_in(own, question, panels[shot], counts[shot])
    is_of_shadows = question.check.topic is :shadow_reach | :shadow_tone
    is_kept = is_clear and not (is_extreme and is_of_shadows)
    expect question.shade_for(own, panels[shot]).color == if is_kept { own } else { lavender }
    expect is_clear or is_of_shadows
  }
}

test "for white or black, both questions about the shadows are in lavender" {
  panel = draw_panel(:wide)
  inquiry = replay(Inquiry(Description.usual()), [:complete, :fringe])
  reach = inquiry.next_question() else panic("It gave up.")
  tone = replay(inquiry, [:spilling]).next_question() else panic("It gave up.")
  (black, gray) = (rgb(0x000000), rgb(0x808080))
  expect [white, gray, black].map(own => reach.shade_for(own, panel).color)
    == [lavender, gray, lavender]
  expect [white, gray, black].map(own => tone.shade_for(own, panel).color)
    == [lavender, gray, lavender]
}

// The spots that the test below counts, largest first, with their areas. To leave a spot out only
// makes that test harder to pass. Without the specks, and the brushwork that the topic isn't about,
// most stacks look alike, so there are few enough looks to compare every pair.
fn spots_that_count(panel: Panel, topic: Topic) -> List<(Spot, Int)> {
  var found = List<(Spot, Int)>()
  for i, area in areas(panel) {
    spot = panel.spots[i]
    if spot.is_shaded and topic is not :shadow_reach | :shadow_tone { continue }
    if spot.is_lit and topic is not :light_reach | :light_tone { continue }
    if 1000 * area >= panel.pixels.size { found.push((spot, area)) }
  }

  found.sorted_by(((_, area)) => -area)
}

// A picture's sign, and its color on each spot that counts.
data Look { sign: Sign, colors: List<Color> }

// Each look that the stacks have, with the first stack that has it.
fn looks_of(check: Check, stacks: [Stack], spots: [(Spot, Int)]) -> Map<Look, Stack> {
  var looks = Map<Look, Stack>()
  for stack in stacks {
    picture = check.picture(stack, lavender)
    colors = spots.map(((spot, _)) => picture.color_of(spot))
    _ = looks.get_or_insert(Look { sign: check.sign_of(stack), colors }, stack)
  }

  looks
}

fn differ_by(least_area: Int, a: Look, b: Look, spots: [(Spot, Int)]) -> Bool {
  var total = 0
  for i, (_, area) in spots {
    if plainly_differ(a.colors[i], b.colors[i]) { total += area }
    if total >= least_area { return true }
  }

  false
}

// Two of the stacks that have different signs, and yet plainly differ on under 2% of the panel.
fn too_alike(check: Check, stacks: [Stack], panel: Panel) -> (Stack, Stack)? {
  spots = spots_that_count(panel, check.topic)
  least_area = panel.pixels.size.ceil_div(50)
  looks = looks_of(check, stacks, spots)
  for a, one in looks {
    for b, other in looks {
      if Int(a.sign) < Int(b.sign) and not differ_by(least_area, a, b, spots) {
        return (one, other)
      }
    }
  }

  none
}

// The proof would be content with one pixel, and a person wouldn't. A question's choices are stacks
// of the same layers with different signs. So this covers every question, whatever was told, picked
// or skipped on the way to it. Shaded spots only count for the questions about shadows, so it also
// shows that no other question falls back to lavender.
test "any two stacks that could be choices plainly differ on 2% of their pixels" {
  set_time_limit(300s)
  panels = Shot.all.map(draw_panel)
  for roles in every_layer_set() {
    stacks = permutations(roles).flat_map(order => {
      Description { order: order_of(order), is_order_known: true }.candidates()
    })

    for check in checks_for(order_of(roles)) {
      expect (check, too_alike(check, stacks, panels[Int(check.topic.shot)])) == (check, none)
    }
  }
}

test "a halo beside buried lines shows, even where the highlights light up the sky" {
  inquiry = Inquiry(Description {
    order: order_of([:flats, :lines, :highlights, :background]),
    is_order_known: true,
    told: [:light_unclipped],
  })

  question = replay(inquiry, [:lines_buried]).next_question() else panic("It gave up.")
  [clean, fringe, ..] = question.choices else panic("There are always two choices.")
  expect (clean.sign, fringe.sign) == (:clean, :fringe)

  panel = draw_panel(:close_up)
  (a, b) =
    (question.check.picture(clean.stack, lavender), question.check.picture(fringe.stack, lavender))
  expect percent_apart(panel, areas(panel), a, b) >= 2
}
