// The fox in her own color, on each screen after the form.
import test_tabs { BrowserTab, css, open_tab }
import ./page_helpers {
  after_picking, beside_ear, changes, color_in, form_in, her_picks, lavender_paint, made_them,
  pick_each, shaded_fur, shaded_side, shaded_sky, shaded_tail, sky,
}

with test_tabs

const before = "[data-side=Before] canvas"
const after = "[data-side=After] canvas"
const in_lavender = "In your paint color, some of these pictures would look alike, so their shadows are lavender for this question."

// Her brown paint, and the fur and the sky multiplied by it.
const brown = (0xa0, 0x78, 0x50)
const brown_fur = (0x95, 0x36, 0x0f)
const brown_sky = (0x78, 0x6b, 0x4c)

fn tally(tab: BrowserTab) -> List<Text> { tab.texts(css(".tally")) }

fn choice_colors(tab: BrowserTab, place: (F64, F64)) -> List<(Int, Int, Int)> {
  List.filled_by(
    tab.count(css(".choice")),
    i => color_in(tab, ".choices li:nth-child({i + 1}) canvas", place),
  )
}

test "a question is painted in her color" {
  set_time_limit(120s)
  tab = after_picking(her_picks[..3], form: form_in("808080"))
  expect tally(tab) == ["53 of 5,184 possible stacks still fit"]
  expect tab.texts(css(".choice")) == [
    "They darken it, and it shows through",
    "They cover it with one flat color",
    "They lighten it, and it shows through",
  ]
  expect choice_colors(tab, shaded_side)
    == [(0x77, 0x3a, 0x18), (0x80, 0x80, 0x80), (0xf7, 0xb9, 0x98)]
  expect not tab.is_visible(in_lavender)
}

test "the fix, its changes, its stacks and the trail are painted in her color" {
  set_time_limit(120s)
  tab = after_picking(her_picks, form: form_in("a07850"))
  expect tally(tab) == ["15 of 5,184 possible stacks still fit"]
  expect changes(tab)
    == ["Grow the flats until they run under the lines", "Clip the shadows to the flats"]
  for canvas in [before, after, ".trail li:nth-child(2) canvas"] {
    expect color_in(tab, canvas, shaded_side) == brown_fur
  }

  expect color_in(tab, before, beside_ear) == brown_sky
  expect color_in(tab, after, beside_ear) == sky
  expect color_in(tab, "canvas[aria-label='Before change 2']", beside_ear) == brown_sky
  expect color_in(tab, "canvas[aria-label='After change 2']", shaded_side) == brown_fur
  for title in ["Your stack", "Corrected stack"] {
    expect color_in(tab, "[aria-label='{title}'] li:nth-child(2) canvas", shaded_tail) == brown
  }
}

test "an ending with no changes is painted in her color" {
  set_time_limit(120s)
  tab = open_tab("{form_in("a07850")}&picks=start.complete.clean.contained.darker.fills_meet")
  expect color_in(tab, "[data-side='Our fox in your stack'] canvas", shaded_side) == brown_fur
}

test "whatever her color, each screen's words and the copied steps are the same" {
  set_time_limit(120s)
  words = css("hgroup, .choices, .trail, .concluding")
  plain = after_picking([])
  hers = after_picking([], form: form_in(each("000000", "ee7330", "ffffff")))
  for pick in her_picks {
    expect hers.texts(words) == plain.texts(words)
    for tab in [plain, hers] { pick_each(tab, [pick]) }
  }

  expect hers.texts(words) == plain.texts(words)
  plain.click("Copy the steps")
  steps = plain.copied()
  hers.click("Copy the steps")
  expect hers.copied() == steps and hers.is_visible("Copied.")
  for tab in [plain, hers] { tab.click(made_them) }
  expect hers.texts(words) == plain.texts(words)
}

test "only a question whose pictures her color would make alike is in lavender, and it says so" {
  set_time_limit(120s)
  black = (0, 0, 0)
  tab = after_picking(her_picks[..2], form: form_in("000000"))
  expect choice_colors(tab, beside_ear)[..2] == [sky, black] and not tab.is_visible(in_lavender)

  pick_each(tab, her_picks[2..3])
  expect choice_colors(tab, shaded_side) == [shaded_fur, lavender_paint, (0xfa, 0xc9, 0xe2)]
  expect tab.is_visible(in_lavender)

  pick_each(tab, her_picks[3..])
  expect color_in(tab, ".trail li:nth-child(5) canvas", shaded_side) == black
  expect color_in(tab, after, shaded_side) == black

  tab.visit("{form_in("ffffff")}&picks=start.complete.fringe")
  expect choice_colors(tab, beside_ear)[..2] == [sky, shaded_sky] and tab.is_visible(in_lavender)
}

test "an address with no color, or one that can't be read, gives the same fix in lavender" {
  set_time_limit(120s)
  tab = after_picking(her_picks, form: form_in("a07850"))
  fix = tab.texts(css("main"))
  tab.visit(
    each(
      "/?layers=lines.shadows.flats.background&order=unsure&told=&picks=start.complete.fringe.spilling.darker.gaps.spilling",
      tab.address().replace("a07850", "mud"),
    )
  )
  expect tab.texts(css("main")) == fix
  expect color_in(tab, after, shaded_side) == shaded_fur
}
