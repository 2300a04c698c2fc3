// The screen for one question: its pictures, its notes and its footer.
import test_tabs { BrowserTab, css, open_tab }
import ./captions {
  background_missing, clean, contained, darker, fills_meet, gaps, lighter, on_white, opaque,
  scenery_only, spilling, unseen,
}
import ./helpers { order_of }
import ./description { Description }
import ./inquiry { Answer, Inquiry }
import ./inquiry_helpers { screens_from }
import ./page_helpers {
  after_picking, after_picture, beside_ear, changes, color_in, expect_picture, form_in, fur,
  heading, her_changes, her_fix, her_picks, landmarks, lavender_paint, made_them, pick_each,
  picture_of, shaded_fur, shaded_side, shaded_sky, sky, tally,
}
import ./question { Check }
import ./sample { Shot, draw_panel }
import ./sign { Sign, Topic }
import ./spot { lavender }
import ./stack { Settings }

with test_tabs

test "the looks come first, and then a layer is hidden" {
  set_time_limit(120s)
  tab = after_picking([])
  var headings = List<Text>()
  for pick in her_picks[..4] {
    expect tab.texts(css("[aria-current=step]")) == ["Pick the look"]
    expect tab.count(css(".hide-first")) == 0
    headings.push(heading(tab))
    pick_each(tab, [pick])
  }

  expect headings == [
    "Which looks most like your panel?",
    "Zoom in on a line. Which is closest?",
    "Where do your shadows land?",
    "What do your shadows do to the color?",
  ]
  expect tab.texts(css("[aria-current=step]")) == ["Hide a layer"]
  expect tab.texts(css(".hide-first b")) == ["In your own file, hide just the line art."]
  expect tab.is_focused(css("h1"))
}

test "each picture shows what its caption says" {
  set_time_limit(120s)
  tab = after_picking(her_picks[..2])
  expect color_in(tab, picture_of(contained), beside_ear) == sky
  expect color_in(tab, picture_of(spilling), beside_ear) == shaded_sky
}

test "with the lines hidden, an eye leaves a gap or plain fur" {
  set_time_limit(120s)
  tab = after_picking(her_picks[..4])
  eye = (0.69, 0.26)
  expect color_in(tab, picture_of(gaps), eye) == sky
  expect color_in(tab, picture_of(fills_meet), eye) == fur
}

test "a double click answers one question" {
  set_time_limit(120s)
  tab = after_picking([])
  tab.double_click("I can’t tell")
  expect tab.texts(css(".answer")) == ["I can’t tell"]
}

test "a character on white is only called a fault if there's a background to lose" {
  set_time_limit(120s)
  tab = open_tab("/?layers=lines.flats&picks=start")
  expect tab.texts(css(".choice"))[0] == on_white
  tab.visit("/?layers=lines.flats.background&picks=start")
  expect tab.texts(css(".choice"))[1] == background_missing
}

test "the banner names the layer that the pictures hide" {
  set_time_limit(120s)
  tab = after_picking([scenery_only, unseen])
  expect tab.texts(css(".hide-first b")) == ["In your own file, hide just the background."]
  expect tab.texts(css(".hide-first .eye")) == ["Background"]
  expect color_in(tab, ".choices li:first-child canvas", beside_ear) == (255, 255, 255)

  tab.visit(
    "/?layers=lines.highlights.shadows.flats.background&picks=start.lines_buried.clean.spilling.darker.unseen.fills_meet.unseen.unseen"
  )
  expect tab.texts(css(".hide-first b")) == ["In your own file, hide just the flats."]
  expect tab.texts(css(".hide-first .eye")) == ["Flats"]
  expect color_in(tab, ".choices li:first-child canvas", (0.45, 0.3)) == sky
}

test "each blend mode's picture is over the caption that describes it" {
  set_time_limit(120s)
  tab = after_picking(her_picks[..3])
  expect tab.texts(css(".choice")) == [darker, opaque, lighter]

  // These are the shade multiplied with the fur, by itself, and screened over the fur.
  expect [1, 2, 3].map(n => color_in(tab, ".choices li:nth-child({n}) canvas", shaded_side))
    == [shaded_fur, lavender_paint, (0xfa, 0xc9, 0xe2)]
}

// The proofs end at the pictures that a question holds. This follows those onto the screen.
test "every choice, and every answer in the trail, is drawn from its own stack" {
  set_time_limit(300s)
  panels = Shot.all.map(draw_panel)
  fine = panels.map(panel => landmarks(panel, panel.width / 80))
  coarse = panels.map(panel => landmarks(panel, panel.width / 30))
  expect fine[Int(Shot.wide)].any((spot, _) => spot.is_shaded and spot.hue is none)
  expect fine[Int(Shot.wide)].any((spot, _) => spot.is_lit and spot.hue is not none)

  runs: List<List<Sign>> = [
    [:complete, :fringe, :spilling, :darker, :spilling, :lighter, :gaps],
    [:scenery_only, :unseen, :unseen, :on_white, :clean, :contained],
    [:lines_buried, :clean, :spilling, :darker, :unseen, :fills_meet, :unseen, :unseen, :darker],
  ]

  for picks in runs {
    tab = open_tab("/?layers=lines.highlights.shadows.flats.background&picks=start")
    var inquiry = Inquiry(Description { order: order_of(Role.all) })
    for sign in picks {
      question = inquiry.next_question() else panic("There are more picks than questions.")
      check = question.check
      shot = Int(check.topic.shot)
      expect tab.texts(css(".choice"))
        == question.choices.map(choice => Text(caption(check, choice)))
      for i, choice in question.choices {
        expect_picture(
          tab,
          ".choices li:nth-child({i + 1}) canvas",
          check.picture(choice.stack, lavender),
          fine[shot],
        )
      }

      chosen =
        question.choices.first_where(choice => choice.sign == sign) else panic("It's not on offer.")
      pick_each(tab, [caption(check, chosen)])
      expect_picture(
        tab,
        ".trail li:last-child canvas",
        check.picture(chosen.stack, lavender),
        coarse[shot],
      )
      expect inquiry.record(Answer { question, sign })
    }
  }
}

// The codes of the shadows' and the highlights' paints that the check's answer is read from.
fn paints_behind(check: Check) -> List<Text> {
  [Role.shadows, Role.highlights].filter_map(role => {
    paints = check.topic.probes().map(spot => spot.paint(role, Settings {}, lavender))
    "#{(try paints.first_where(paint => paint.alpha > 0)).color.hex().upper_ascii()}"
  })
}

// Her own paint may show something else, so she has to be told which paint an answer stands for.
test "every question names the paint that its answer is read in, whatever her own is" {
  set_time_limit(300s)

  // An address for each check that some run of picks leads to.
  var found = Map<Check, Text>()
  for left_out in [Role.highlights, Role.shadows, Role.background] {
    roles = Role.all.filter(role => role != left_out)
    address = "/?layers={roles.map(role => role.name).join(".")}&picks=start"
    for screen in screens_from(Inquiry(Description { order: order_of(roles) })) {
      question = screen.question else continue
      picks = screen.inquiry.answers.filter_map(answer => ".{(try answer.sign).name}")
      _ = found.get_or_insert(question.check, address + picks.join(""))
    }
  }

  for topic in Topic.all {
    expect found.any((check, _) => check.topic == topic and check.hidden is not none)
  }

  tab = open_tab("/")
  shades = ["000000", "b39ddb", "ffffff", "a07850", "202020"]
  for i, check in found.keys() {
    tab.visit("{found[check]}&shade={shades[i % shades.size]}")
    expect heading(tab) == prompt(check.topic)
    expect (check, tab.texts(css(".asking code"))) == (check, paints_behind(check))
  }
}

fn footer(tab: BrowserTab) -> List<Text> { tab.texts(css(".asking footer > *")) }

test "if no picture is close, round 1 points to the form, and later rounds to starting over" {
  set_time_limit(120s)
  tab = after_picking(her_picks[..3], form: form_in("808080"))
  expect footer(tab) == [
    "Back",
    "I can’t tell",
    "If none is close, a setting that you gave us may be off. Try changing it to “Not sure”.",
  ]

  for later in ["changed", "changed.complete.fringe.contained.fills_meet.changed"] {
    tab.visit("{her_fix}.{later}")
    expect footer(tab) == [
      "Back",
      "I can’t tell",
      "Start over",
      "If none is close, your file may have changed in a way that we didn’t expect. Start over, and describe it as it is now.",
    ]
  }
}

test "a choice holds still under a pointer that runs along any of its edges" {
  set_time_limit(120s)
  tab = open_tab("/?layers=lines.flats&picks=start")
  place = css(".choices li:first-child")
  box = tab.bounding_box(place)
  (right, bottom) = (box.width - 1.0, box.height - 1.0)
  for (x, y) in [(100.0, bottom), (right, 100.0), (100.0, 1.0), (1.0, 100.0)] {
    for nudge in [0.0, 0.1, 0.2] {
      tab.point_at(place, x + nudge, y + nudge)

      // This is long enough for the choice to lift, and to drop again if it were going to.
      test_tabs.wait(300ms)
      expect tab.bounding_box(css(".choices li:first-child .choice")).y == box.y - 2.0
    }
  }
}

const in_lavender = "In your paint color, some of these pictures would look alike, so their shadows are lavender for this question."
const for_a_stroke = "Your paint color is close to black or white, so the shadows are lavender for this question. Please answer about a test stroke."
const shadow_stroke = "Black or white paint can hide what a layer does. If your shadows are close to either, paint a test stroke on their layer in #B39DDB, from the character out onto the background. Answer about that stroke, and then undo it."
const light_stroke = "Black or white paint can hide what a layer does. If your highlights are close to either, paint a test stroke on their layer in #C49A4E, from the character out onto the background. Answer about that stroke, and then undo it."

const black = (0, 0, 0)

fn choice_colors(tab: BrowserTab, place: (F64, F64)) -> List<(Int, Int, Int)> {
  List.filled_by(
    tab.count(css(".choice")),
    i => color_in(tab, ".choices li:nth-child({i + 1}) canvas", place),
  )
}

// All that a question says after its hint.
fn notes(tab: BrowserTab) -> List<Text> { tab.texts(css(".asking hgroup p + p, .alert")) }

test "a question is painted in her color" {
  set_time_limit(120s)
  tab = after_picking(her_picks[..3], form: form_in("808080"))
  expect tally(tab) == "53 of 5,184"
  expect tab.texts(css(".choice")) == [darker, opaque, lighter]
  expect choice_colors(tab, shaded_side)
    == [(0x77, 0x3a, 0x18), (0x80, 0x80, 0x80), (0xf7, 0xb9, 0x98)]
  expect not tab.is_visible(in_lavender)
}

test "black or white is only swapped for lavender in the questions about the shadows" {
  set_time_limit(120s)
  tab = after_picking(her_picks[..2], form: form_in("000000"))
  expect choice_colors(tab, beside_ear)[..2] == [sky, shaded_sky] and tab.is_visible(for_a_stroke)

  pick_each(tab, her_picks[2..3])
  expect choice_colors(tab, shaded_side) == [shaded_fur, lavender_paint, (0xfa, 0xc9, 0xe2)]
  expect tab.is_visible(for_a_stroke)

  pick_each(tab, her_picks[3..])
  expect color_in(tab, ".trail li:nth-child(5) canvas", shaded_side) == black
  expect color_in(tab, after_picture, shaded_side) == black

  tab.visit("{form_in("ffffff")}&picks=start.complete.fringe")
  expect choice_colors(tab, beside_ear)[..2] == [sky, shaded_sky] and tab.is_visible(for_a_stroke)
}

test "another color is only swapped where it would make two pictures alike, and that's said too" {
  set_time_limit(120s)
  tab = after_picking(her_picks[..2], form: form_in("e6d7f0"))
  expect choice_colors(tab, beside_ear)[..2] == [sky, shaded_sky]
  expect notes(tab) == [shadow_stroke, in_lavender]

  pick_each(tab, her_picks[2..3])
  expect choice_colors(tab, shaded_side)[1] == (0xe6, 0xd7, 0xf0) and notes(tab) == [shadow_stroke]
}

test "with black shadows, she's asked about a test stroke, and her right file is left alone" {
  set_time_limit(120s)
  tab = after_picking([], form: form_in("000000"))
  expect choice_colors(tab, shaded_side)[0] == black and notes(tab) == []

  pick_each(tab, her_picks[..1])
  shaded_scarf = (0.678, 0.944)
  expect choice_colors(tab, shaded_scarf)[0] == black and notes(tab) == []

  pick_each(tab, [clean])
  for pick in [contained, darker] {
    expect notes(tab) == [shadow_stroke, for_a_stroke]
    expect color_in(tab, picture_of(pick), shaded_side) == shaded_fur
    pick_each(tab, [pick])
  }

  expect notes(tab) == []
  pick_each(tab, [fills_meet])
  expect heading(tab) == "We found nothing to change"
  expect color_in(tab, ".concluding canvas.picture", shaded_side) == black
}

test "in case her highlights are white, she's asked about a test stroke" {
  set_time_limit(120s)
  tab = open_tab("/?layers=lines.highlights.flats.background&picks=start.complete.clean")
  for pick in [contained, lighter] {
    expect notes(tab) == [light_stroke]
    pick_each(tab, [pick])
  }

  pick_each(tab, [fills_meet])
  expect heading(tab) == "We found nothing to change"
}

test "very dark shadows on Screen hardly show their spill, and a test stroke finds it" {
  set_time_limit(120s)
  tab = open_tab("{form_in("202020")}&picks=start.complete.clean")
  expect heading(tab) == "Where do your shadows land?"
  expect choice_colors(tab, beside_ear)[..2] == [sky, shaded_sky]
  expect notes(tab) == [shadow_stroke, for_a_stroke]
  pick_each(tab, [spilling, lighter, fills_meet])
  expect changes(tab) == ["Clip the shadows to the flats", "Set the shadows to Multiply"]
}

test "paint is close to black below 64 and to white above 224, and the fix is the same" {
  set_time_limit(120s)
  (shade, shown, is_close) = each(
    ("3f3f3f", shaded_fur, true),
    ("e1e1e1", shaded_fur, true),
    ("404040", (0x3c, 0x1d, 0x0c), false),
    ("202040", (0x1e, 0x0e, 0x0c), false),
    ("e0e0e0", (0xd1, 0x65, 0x2a), false),
  )

  tab = open_tab("{form_in(shade)}&picks=start.complete.fringe.spilling")
  expect choice_colors(tab, shaded_side)[0] == shown
  expected: List<Text> = if is_close { [shadow_stroke, for_a_stroke] } else { [shadow_stroke] }
  expect notes(tab) == expected
  pick_each(tab, her_picks[3..])
  expect changes(tab) == her_changes
  tab.click(made_them)
  expect tally(tab) == "45 of 45"
}

test "white that's given in capitals asks for the stroke with a layer hidden, and is kept in the fix" {
  set_time_limit(120s)
  tab = open_tab("{form_in("FFFFFF")}&picks=start.complete.fringe.spilling.darker.gaps")
  expect tab.texts(css(".hide-first b")) == ["In your own file, hide just the line art."]
  expect notes(tab) == [shadow_stroke, for_a_stroke]
  expect choice_colors(tab, shaded_side)[0] == shaded_fur

  pick_each(tab, [spilling])
  expect tab.address().contains("&shade=ffffff&") and changes(tab) == her_changes
  expect color_in(tab, after_picture, shaded_side) == fur
}

test "a later round asks for the stroke too, and black shadows add no notice to the highlights" {
  set_time_limit(120s)
  tab = open_tab(
    "{form_in("000000")}&picks=start.complete.fringe.spilling.darker.gaps.spilling.changed.complete.clean"
  )
  expect tab.is_visible("Round 2") and notes(tab) == [shadow_stroke, for_a_stroke]

  tab.visit(
    "/?layers=lines.highlights.shadows.flats&shade=000000&picks=start.on_white.clean.contained.darker"
  )
  expect notes(tab) == [light_stroke] and choice_colors(tab, shaded_side)[0] == black
}

test "the note has a swatch of the stroke's color, and fits a phone" {
  set_time_limit(120s)
  (layer, paint) = each(("shadows", "rgb(179, 157, 219)"), ("highlights", "rgb(196, 154, 78)"))
  tab = open_tab("/?layers=lines.{layer}.flats.background&shade=000000&picks=start.complete.clean")
  tab.resize(390, 800)
  expect tab.attribute(css(".swatch"), "style") == "background-color: {paint};"
  expect tab.bounding_box(css(".swatch")).width >= 10.0
  note = tab.bounding_box(css(".stroke"))
  expect note.x >= 0.0 and note.x + note.width <= 390.0
  expect not tab.overflows_horizontally(css("html"))
    and not tab.overflows_horizontally(css(".stroke"))
}
