// What the page tests share: ways to get to a screen, and to read it back.
import test_tabs { BrowserTab, css, open_tab, wait }
import ./captions { complete, darker, fringe, gaps, spilling }
import ./panel { Panel }
import ./spot { Picture, Spot }

pub const usual_form = "/?layers=lines.shadows.flats.background"

// The spec's colorist, who has pale fringes and shadows that spill.
pub const her_picks: List<Text> = [complete, fringe, spilling, darker, gaps, spilling]
pub const her_fix = "{usual_form}&picks=start.complete.fringe.spilling.darker.gaps.spilling"

pub const her_changes: List<Text> = [
  "Grow the flats until they run under the lines",
  "Clip the shadows to the flats",
]

// `form` is the address of the form, as she has filled it in.
pub fn after_picking(picks: [Text], form: Str = "/") -> BrowserTab {
  tab = open_tab(form)
  tab.click("Show me the pictures")
  pick_each(tab, picks)
  tab
}

// The spec's colorist, once she has grown her flats and clipped her shadows.
pub fn in_round_two() -> BrowserTab {
  tab = after_picking(her_picks)
  expect tally(tab) == "15 of 5,184"
  tab.click(made_them)
  tab
}

pub fn pick_each(tab: BrowserTab, picks: [Text]) {
  for pick in picks { tab.click(css("button[aria-label='{pick}']")) }
}

// The page takes two quick presses in one place for a double click, and drops the second if another
// control has come to be there. A test is that quick unless it pauses, and a person isn't.
pub fn avoid_a_double_click() { wait(1s) }

pub fn skip_questions(tab: BrowserTab, count: Int) {
  for _ in 0..count {
    avoid_a_double_click()
    tab.click("I can’t tell")
  }
}

// The tally's two numbers, as in "15 of 5,184". This checks the words that follow them.
pub fn tally(tab: BrowserTab) -> Text {
  [sentence] = tab.texts(css(".tally")) else panic("There's one tally.")
  (numbers, rest) = sentence.cut_text(" possible stacks ")
  expect rest == if numbers.starts_with("1 of") { "still fits" } else { "still fit" }
  numbers
}

pub fn heading(tab: BrowserTab) -> Text { tab.texts(css("h1")).join("") }

pub fn changes(tab: BrowserTab) -> List<Text> { tab.texts(css(".changes h3")) }

pub fn round_label(tab: BrowserTab) -> List<Text> { tab.texts(css(".round")) }

pub const asked_before =
  "We asked for this last time, and it may not have taken. Check that the right layer is selected."

pub fn repeat_notices(tab: BrowserTab) -> List<Text> { tab.texts(css(".changes .again")) }

pub fn doubts(tab: BrowserTab) -> List<Text> { tab.texts(css(".doubts li")) }

pub fn in_stack(tab: BrowserTab, title: Str, selector: Str) -> List<Text> {
  tab.texts(css("section[aria-label='{title}'] :is({selector})"))
}

pub const made_them = "I’ve made these changes"
pub const out_of_sight = "This page can’t see opacity, masks, groups, or scenery that shares the flats’ layer. If it still looks wrong, check those."

// What every ending with no changes has, and hasn't.
pub fn expect_no_changes(tab: BrowserTab) {
  expect tab.count(css(".concluding canvas.picture")) == 1
  expect tab.texts(css(".stacks h2")) == ["Your stack"]
  expect not tab.has_text(css(".concluding"), "compare")
  expect tab.is_visible(out_of_sight) and not tab.is_visible(made_them)
}

pub const before_picture = "[data-side=Before] canvas"
pub const after_picture = "[data-side=After] canvas"

// The canvas of the choice that has this caption.
pub fn picture_of(caption: Str) -> Text { ".choice[aria-label='{caption}'] canvas" }

// The color of a canvas at a place that's given in fractions of its width and height.
pub fn color_in(tab: BrowserTab, selector: Str, place: (F64, F64)) -> (Int, Int, Int) {
  box = tab.bounding_box(css(selector))
  color = tab.color_at(css(selector), place.0 * box.width, place.1 * box.height)
  (color.r, color.g, color.b)
}

// Places in the wide shot, and their colors as worked out by hand.
pub const beside_ear = (0.648, 0.2)
pub const shaded_tail = (0.72, 0.886)
pub const shaded_side = (0.5625, 0.79)
pub const sky = (0xbf, 0xe4, 0xf2)
pub const shaded_sky = (0x86, 0x8c, 0xd0)
pub const fur = (0xee, 0x73, 0x30)
pub const shaded_fur = (0xa7, 0x47, 0x29)
pub const lavender_paint = (0xb3, 0x9d, 0xdb)

// The fur under shadows that are painted in #A07850.
pub const brown_fur = (0x95, 0x36, 0x0f)

// The usual form, with these six hex digits for the shadows' color.
pub fn form_in(shade: Str) -> Text { "{usual_form}&shade={shade}" }

// A place for each large spot of the panel. It's `margin` pixels inside the spot, so that shrinking
// the picture doesn't mix in the colors around it.
pub fn landmarks(panel: Panel, margin: Int) -> Map<Spot, (F64, F64)> {
  var found = Map<Spot, (F64, F64)>()
  (width, height) = (panel.width, panel.height())
  for y in margin..height - margin by 3 {
    for x in margin..width - margin by 3 {
      index = panel.pixels[y * width + x]
      if not found.has(panel.spots[index]) and is_all_around(panel, index, x, y, margin) {
        found[panel.spots[index]] = (F64(x) / F64(width), F64(y) / F64(height))
      }
    }
  }

  found
}

fn is_all_around(panel: Panel, index: u16, x: Int, y: Int, margin: Int) -> Bool {
  for row in y - margin..=y + margin {
    middle = row * panel.width + x
    if panel.pixels[middle - margin..=middle + margin].any(pixel => pixel != index) { return false }
  }

  true
}

pub fn expect_picture(
  tab: BrowserTab,
  selector: Str,
  picture: Picture,
  places: Map<Spot, (F64, F64)>,
) {
  expect places.size >= 4
  for spot, place in places {
    color = picture.color_of(spot)
    expect (selector, spot, color_in(tab, selector, place))
      == (selector, spot, (Int(color.red), Int(color.green), Int(color.blue)))
  }
}
