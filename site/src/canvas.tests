// The fox in her own color, on each screen after the form.
import test_tabs { BrowserTab, css, open_tab }
import ./captions { clean, contained, darker, fills_meet, lighter, opaque, spilling }
import ./page_helpers {
  after_picking, after_picture, before_picture, beside_ear, brown_fur, changes, color_in, form_in,
  heading, her_changes, her_picks, lavender_paint, made_them, pick_each, picture_of, shaded_fur,
  shaded_side, shaded_sky, shaded_tail, sky, tally, usual_form,
}

with test_tabs

const in_lavender = "In your paint color, some of these pictures would look alike, so their shadows are lavender for this question."
const for_a_stroke = "Your paint color is close to black or white, so the shadows are lavender for this question. Please answer about a test stroke."
const shadow_stroke = "Black or white paint can hide what a layer does. If your shadows are close to either, paint a test stroke on their layer in #B39DDB, from the character out onto the background. Answer about that stroke, and then undo it."
const light_stroke = "Black or white paint can hide what a layer does. If your highlights are close to either, paint a test stroke on their layer in #C49A4E, from the character out onto the background. Answer about that stroke, and then undo it."

const black = (0, 0, 0)

// Her brown paint, and the sky multiplied by it.
const brown = (0xa0, 0x78, 0x50)
const brown_sky = (0x78, 0x6b, 0x4c)

fn choice_colors(tab: BrowserTab, place: (F64, F64)) -> List<(Int, Int, Int)> {
  List.filled_by(
    tab.count(css(".choice")),
    i => color_in(tab, ".choices li:nth-child({i + 1}) canvas", place),
  )
}

test "a question is painted in her color" {
  set_time_limit(120s)
  tab = after_picking(her_picks[..3], form: form_in("808080"))
  expect tally(tab) == "53 of 5,184"
  expect tab.texts(css(".choice")) == [darker, opaque, lighter]
  expect choice_colors(tab, shaded_side)
    == [(0x77, 0x3a, 0x18), (0x80, 0x80, 0x80), (0xf7, 0xb9, 0x98)]
  expect not tab.is_visible(in_lavender)
}

test "the fix, its changes, its stacks and the trail are painted in her color" {
  set_time_limit(120s)
  tab = after_picking(her_picks, form: form_in("a07850"))
  expect tally(tab) == "15 of 5,184"
  expect changes(tab) == her_changes
  for canvas in [before_picture, after_picture, ".trail li:nth-child(2) canvas"] {
    expect color_in(tab, canvas, shaded_side) == brown_fur
  }

  expect color_in(tab, before_picture, beside_ear) == brown_sky
  expect color_in(tab, after_picture, beside_ear) == sky
  expect color_in(tab, "canvas[aria-label='Before change 2']", beside_ear) == brown_sky
  expect color_in(tab, "canvas[aria-label='After change 2']", shaded_side) == brown_fur
  for title in ["Your stack", "Corrected stack"] {
    expect color_in(tab, "[aria-label='{title}'] li:nth-child(2) canvas", shaded_tail) == brown
  }
}

test "an ending with no changes is painted in her color" {
  set_time_limit(120s)
  tab = open_tab("{form_in("a07850")}&picks=start.complete.clean.contained.darker.fills_meet")
  expect color_in(tab, "[data-side='Our fox in your stack'] canvas", shaded_side) == brown_fur
}

test "whatever her color, each screen's words and the copied steps are the same" {
  set_time_limit(120s)
  words = css("hgroup, .choices, .trail, .concluding")
  plain = after_picking([])
  colored = after_picking([], form: form_in(each("000000", "ee7330", "ffffff")))
  for pick in her_picks {
    expect colored.texts(words) == plain.texts(words)
    for tab in [plain, colored] { pick_each(tab, [pick]) }
  }

  expect colored.texts(words) == plain.texts(words)
  plain.click("Copy the steps")
  steps = plain.copied()
  colored.click("Copy the steps")
  expect colored.copied() == steps and colored.is_visible("Copied.")
  for tab in [plain, colored] { tab.click(made_them) }
  expect colored.texts(words) == plain.texts(words)
}

test "black or white is only swapped for lavender in the questions about the shadows" {
  set_time_limit(120s)
  tab = after_picking(her_picks[..2], form: form_in("000000"))
  expect choice_colors(tab, beside_ear)[..2] == [sky, shaded_sky] and tab.is_visible(for_a_stroke)

  pick_each(tab, her_picks[2..3])
  expect choice_colors(tab, shaded_side) == [shaded_fur, lavender_paint, (0xfa, 0xc9, 0xe2)]
  expect tab.is_visible(for_a_stroke)

  pick_each(tab, her_picks[3..])
  expect color_in(tab, ".trail li:nth-child(5) canvas", shaded_side) == black
  expect color_in(tab, after_picture, shaded_side) == black

  tab.visit("{form_in("ffffff")}&picks=start.complete.fringe")
  expect choice_colors(tab, beside_ear)[..2] == [sky, shaded_sky] and tab.is_visible(for_a_stroke)
}

test "another color is only swapped where it would make two pictures alike, and that's said too" {
  set_time_limit(120s)
  tab = after_picking(her_picks[..2], form: form_in("e6d7f0"))
  expect choice_colors(tab, beside_ear)[..2] == [sky, shaded_sky]
  expect notes(tab) == [shadow_stroke, in_lavender]

  pick_each(tab, her_picks[2..3])
  expect choice_colors(tab, shaded_side)[1] == (0xe6, 0xd7, 0xf0) and notes(tab) == [shadow_stroke]
}

test "an address with no color, or one that can't be read, gives the same fix in lavender" {
  set_time_limit(120s)
  tab = after_picking(her_picks, form: form_in("a07850"))
  fix = tab.texts(css("main"))
  tab.visit(
    each(
      "{usual_form}&order=unsure&told=&picks=start.complete.fringe.spilling.darker.gaps.spilling",
      tab.address().replace("a07850", "mud"),
    )
  )
  expect tab.texts(css("main")) == fix
  expect color_in(tab, after_picture, shaded_side) == shaded_fur
}

// All that a question says after its hint.
fn notes(tab: BrowserTab) -> List<Text> { tab.texts(css(".asking hgroup p + p, .alert")) }

test "with black shadows, she's asked about a test stroke, and her right file is left alone" {
  set_time_limit(120s)
  tab = after_picking([], form: form_in("000000"))
  expect choice_colors(tab, shaded_side)[0] == black and notes(tab) == []

  pick_each(tab, her_picks[..1])
  shaded_scarf = (0.678, 0.944)
  expect choice_colors(tab, shaded_scarf)[0] == black and notes(tab) == []

  pick_each(tab, [clean])
  for pick in [contained, darker] {
    expect notes(tab) == [shadow_stroke, for_a_stroke]
    expect color_in(tab, picture_of(pick), shaded_side) == shaded_fur
    pick_each(tab, [pick])
  }

  expect notes(tab) == []
  pick_each(tab, [fills_meet])
  expect heading(tab) == "We found nothing to change"
  expect color_in(tab, ".concluding canvas.picture", shaded_side) == black
}

test "in case her highlights are white, she's asked about a test stroke" {
  set_time_limit(120s)
  tab = open_tab("/?layers=lines.highlights.flats.background&picks=start.complete.clean")
  for pick in [contained, lighter] {
    expect notes(tab) == [light_stroke]
    pick_each(tab, [pick])
  }

  pick_each(tab, [fills_meet])
  expect heading(tab) == "We found nothing to change"
}

test "very dark shadows on Screen hardly show their spill, and a test stroke finds it" {
  set_time_limit(120s)
  tab = open_tab("{form_in("202020")}&picks=start.complete.clean")
  expect heading(tab) == "Where do your shadows land?"
  expect choice_colors(tab, beside_ear)[..2] == [sky, shaded_sky]
  expect notes(tab) == [shadow_stroke, for_a_stroke]
  pick_each(tab, [spilling, lighter, fills_meet])
  expect changes(tab) == ["Clip the shadows to the flats", "Set the shadows to Multiply"]
}

test "paint is close to black below 64 and to white above 224, and the fix is the same" {
  set_time_limit(120s)
  (shade, shown, is_close) = each(
    ("3f3f3f", shaded_fur, true),
    ("e1e1e1", shaded_fur, true),
    ("404040", (0x3c, 0x1d, 0x0c), false),
    ("202040", (0x1e, 0x0e, 0x0c), false),
    ("e0e0e0", (0xd1, 0x65, 0x2a), false),
  )

  tab = open_tab("{form_in(shade)}&picks=start.complete.fringe.spilling")
  expect choice_colors(tab, shaded_side)[0] == shown
  expected: List<Text> = if is_close { [shadow_stroke, for_a_stroke] } else { [shadow_stroke] }
  expect notes(tab) == expected
  pick_each(tab, her_picks[3..])
  expect changes(tab) == her_changes
  tab.click(made_them)
  expect tally(tab) == "45 of 45"
}

test "a later round asks for the stroke too, and black shadows add no notice to the highlights" {
  set_time_limit(120s)
  tab = open_tab(
    "{form_in("000000")}&picks=start.complete.fringe.spilling.darker.gaps.spilling.changed.complete.clean"
  )
  expect tab.is_visible("Round 2") and notes(tab) == [shadow_stroke, for_a_stroke]

  tab.visit(
    "/?layers=lines.highlights.shadows.flats&shade=000000&picks=start.on_white.clean.contained.darker"
  )
  expect notes(tab) == [light_stroke] and choice_colors(tab, shaded_side)[0] == black
}

test "the note has a swatch of the stroke's color, and fits a phone" {
  set_time_limit(120s)
  (layer, paint) = each(("shadows", "rgb(179, 157, 219)"), ("highlights", "rgb(196, 154, 78)"))
  tab = open_tab("/?layers=lines.{layer}.flats.background&shade=000000&picks=start.complete.clean")
  tab.resize(390, 800)
  expect tab.attribute(css(".swatch"), "style") == "background-color: {paint};"
  expect tab.bounding_box(css(".swatch")).width >= 10.0
  note = tab.bounding_box(css(".stroke"))
  expect note.x >= 0.0 and note.x + note.width <= 390.0
  expect not tab.overflows_horizontally(css("html"))
    and not tab.overflows_horizontally(css(".stroke"))
}
