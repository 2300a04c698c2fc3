// The first screen: the form, its preview and the cover.
import test_tabs { css, open_tab }
import ./page_helpers {
  brown_fur, color_in, her_picks, lavender_paint, made_them, pick_each, picture_of, shaded_fur,
  shaded_side, shaded_tail, sky, tally, usual_form,
}

with test_tabs

fn rows(tab: test_tabs.BrowserTab) -> List<Text> { tab.texts(css(".layer-name b")) }

fn preview_sky(tab: test_tabs.BrowserTab) -> (Int, Int, Int) {
  color = tab.color_at(css(".preview canvas.picture"), 8.0, 8.0)
  (color.r, color.g, color.b)
}

test "layers are added and taken out, and the preview follows" {
  set_time_limit(120s)
  tab = open_tab("/")
  expect rows(tab) == ["Line art", "Shadows", "Flats", "Background"]
  expect preview_sky(tab) == sky
  tab.click(css("label", text: "Highlights"))
  tab.click(css("label", text: "Background"))
  expect rows(tab) == ["Line art", "Highlights", "Shadows", "Flats"]
  expect preview_sky(tab) == (255, 255, 255)
}

test "a setting shows in the preview, lasts through a reload and can be taken back" {
  set_time_limit(120s)
  tab = open_tab("/")
  tab.type("Line art: Between the lines", "White paper")
  tab.reload()
  expect tab.value("Line art: Between the lines") == "lines_on_white"
  expect preview_sky(tab) == (255, 255, 255)
  tab.type("Line art: Between the lines", "Not sure")
  expect preview_sky(tab) == sky
}

test "moving a layer says that the order is known, and unticking that leaves the rows" {
  set_time_limit(120s)
  tab = open_tab("/")
  expect not tab.is_checked("My layers are in the order below")
  tab.focus("Move Line art")
  for key in ["space", "down", "down", "space"] { tab.press(key) }
  expect rows(tab) == ["Shadows", "Flats", "Line art", "Background"]
  expect tab.is_checked("My layers are in the order below")
  tab.click("My layers are in the order below")
  expect rows(tab) == ["Shadows", "Flats", "Line art", "Background"]
  tab.reload()
  expect rows(tab) == ["Shadows", "Flats", "Line art", "Background"]
  expect not tab.is_checked("My layers are in the order below")
}

// The tally that she'd start with. This comes back to the form.
fn first_tally(tab: test_tabs.BrowserTab) -> Text {
  tab.click("Show me the pictures")
  numbers = tally(tab)
  tab.click("Change your layers")
  numbers
}

test "adding a layer unticks the order and keeps the rows, and taking one out leaves the tick" {
  set_time_limit(120s)
  tab = open_tab("/")
  tab.click(css("label", text: "Background"))
  tab.focus("Move Line art")
  for key in ["space", "down", "space"] { tab.press(key) }
  expect rows(tab) == ["Shadows", "Line art", "Flats"]
  expect tab.is_checked("My layers are in the order below")

  dragged: List<Text> = ["Shadows", "Line art", "Flats", "Background"]
  tab.click(css("label", text: "Background"))
  expect not tab.is_checked("My layers are in the order below")
  expect rows(tab) == dragged
  tab.reload()
  expect not tab.is_checked("My layers are in the order below")
  expect rows(tab) == dragged
  expect first_tally(tab) == "5,184 of 5,184"

  tab.click("My layers are in the order below")
  expect rows(tab) == dragged
  expect first_tally(tab) == "216 of 216"
  tab.click(css("label", text: "Shadows"))
  expect rows(tab) == dragged[1..]
  expect tab.is_checked("My layers are in the order below")
}

test "at 1280 by 800, the usual rows and the way on all show without scrolling" {
  set_time_limit(120s)
  tab = open_tab("{usual_form}&order={each("unsure", "known")}")
  tab.resize(1280, 800)
  list = tab.bounding_box(css(".layer-list"))
  bar = tab.bounding_box(css(".form footer"))
  expect rows(tab).size == 4 and tab.bounding_box(css(".cover")).y >= 0.0
  expect list.y + list.height <= bar.y
  expect bar.y + bar.height <= 800.0
}

const preview = ".preview canvas.picture"

test "the color that she picks paints the shadows' thumbnail and the preview, but not the cover" {
  set_time_limit(120s)
  tab = open_tab("/")
  expect tab.value("Paint color") == "#b39ddb" and color_in(tab, preview, shaded_side) == shaded_fur
  tab.type("Paint color", "#808080")
  expect color_in(tab, ".layer-row:has(.shade) canvas", shaded_tail) == (0x80, 0x80, 0x80)
  expect tab.texts(css(".layer-row:has(.shade) b")) == ["Shadows"]
  expect color_in(tab, preview, shaded_side) == (0x77, 0x3a, 0x18)
  expect color_in(tab, ".strip figure:last-child canvas", shaded_side) == lavender_paint
}

// Besides phones, these are the narrowest windows of the two wider layouts.
test "the picker fits in its row, clear of the layer's name" {
  set_time_limit(120s)
  tab = open_tab("/")
  for width in [360, 390, 737, 1089] {
    tab.resize(width, 800)
    row = tab.bounding_box(css(".layer-row:has(.shade)"))
    name = tab.bounding_box(css(".layer-row:has(.shade) b"))
    picker = tab.bounding_box(css(".shade"))
    expect not tab.overflows_horizontally(css("html"))
    expect name.x + name.width <= picker.x and picker.x + picker.width <= row.x + row.width
  }
}

test "her color lasts through the rest of the form, and Back to it" {
  set_time_limit(120s)
  tab = open_tab("/")
  tab.type("Shadows: Blend mode", "Normal")
  tab.type("Paint color", "#a07850")
  expect tab.value("Shadows: Blend mode") == "shadows_normal"
  tab.type("Shadows: Clipping", "Clipped")
  tab.click(css("label", text: "Highlights"))
  tab.click("My layers are in the order below")
  tab.reload()
  expect tab.value("Paint color") == "#a07850"

  tab.click("Show me the pictures")
  tab.back()
  expect tab.value("Paint color") == "#a07850"
  tab.forward()
  tab.click("Back")
  expect tab.value("Paint color") == "#a07850"
}

test "her color lasts into round 2 and back to her layers, until she unticks Shadows" {
  set_time_limit(120s)
  tab = open_tab("/")
  tab.type("Paint color", "#a07850")
  tab.click("Show me the pictures")
  pick_each(tab, her_picks)
  tab.click(made_them)
  tab.reload()
  expect tally(tab) == "45 of 45"
  expect color_in(tab, picture_of(her_picks[0]), shaded_side) == brown_fur

  tab.click("Change your layers")
  expect tab.value("Paint color") == "#a07850"
  tab.click(css(".extras label", text: "Shadows"))
  expect not tab.is_visible("Paint color")
  tab.click(css(".extras label", text: "Shadows"))
  expect tab.value("Paint color") == "#b39ddb" and color_in(tab, preview, shaded_side) == shaded_fur
}
