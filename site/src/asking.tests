import test_tabs { css, open_tab }
import ./page_helpers { after_picking, beside_ear, color_in, heading, her_picks, shaded_sky, sky }

with test_tabs

test "the looks come first, and then a layer is hidden" {
  set_time_limit(120s)
  tab = after_picking([])
  var headings = List<Text>()
  for pick in her_picks[..4] {
    expect tab.texts(css("[aria-current=step]")) == ["Pick the look"]
    expect tab.count(css(".hide-first")) == 0
    headings.push(heading(tab))
    tab.click(css("button[aria-label='{pick}']"))
  }

  expect headings == [
    "Which looks most like your panel?",
    "Zoom in on a line. Which is closest?",
    "Where do your shadows land?",
    "What do your shadows do to the color?",
  ]
  expect tab.texts(css("[aria-current=step]")) == ["Hide a layer"]
  expect tab.texts(css(".hide-first b")) == ["In your own file, hide just the line art."]
  expect tab.is_focused(css("h1"))
}

test "each picture shows what its caption says" {
  set_time_limit(120s)
  tab = after_picking(her_picks[..2])
  expect color_in(tab, ".choice[aria-label='They stay on the character'] canvas", beside_ear) == sky
  expect color_in(tab, ".choice[aria-label='They spill past the character'] canvas", beside_ear)
    == shaded_sky
}

test "with the lines hidden, an eye leaves a gap or plain fur" {
  set_time_limit(120s)
  tab = after_picking(her_picks[..4])
  eye = (0.69, 0.26)
  expect color_in(tab, ".choice[aria-label='There are gaps between the colors'] canvas", eye) == sky
  expect color_in(tab, ".choice[aria-label='The colors meet, with no gaps'] canvas", eye)
    == (0xee, 0x73, 0x30)
}

test "the tally counts the stacks that still fit" {
  set_time_limit(120s)

  // Three papers by two blend modes by three edges by two blend modes.
  tab = open_tab("/?layers=lines.flats&order=known&picks=start")
  expect tab.texts(css(".tally")) == ["36 of 36 possible stacks still fit"]

  // Only white paper on Normal hides the flats.
  tab.click(css("button[aria-label='Lines on white, with no flat colors']"))
  expect tab.texts(css(".tally")) == ["6 of 36 possible stacks still fit"]
}

test "a double click answers one question" {
  set_time_limit(120s)
  tab = after_picking([])
  tab.double_click("I can’t tell")
  expect tab.texts(css(".answer")) == ["I can’t tell"]
}

test "Back, the browser's Back and a reload all keep the earlier answers" {
  set_time_limit(120s)
  tab = after_picking(her_picks[..3])
  tab.reload()
  expect tab.texts(css(".answer")) == her_picks[..3]
  tab.back()
  expect tab.texts(css(".answer")) == her_picks[..2]
  tab.click("Back")
  expect tab.texts(css(".answer")) == her_picks[..1]
  tab.click("Back")
  tab.click("Back")
  expect tab.is_visible("First, tell us about your layers")
}

test "changing an earlier answer forgets the ones after it" {
  set_time_limit(120s)
  tab = after_picking(her_picks[..4])
  tab.click("Change: Edges: A pale fringe runs along the line")
  tab.click(css("button[aria-label='The color runs past the line']"))
  expect tab.texts(css(".answer")) == [her_picks[0], "The color runs past the line"]
}

test "a pick in the address that was never on offer doesn't block the next one" {
  set_time_limit(120s)
  tab = open_tab("/?layers=lines.shadows.flats.background&picks=start.complete.gaps")
  tab.click(css("button[aria-label='{her_picks[1]}']"))
  expect tab.texts(css(".answer")) == her_picks[..2]
}

test "the trail shows the picture that was picked" {
  set_time_limit(120s)
  tab = after_picking(["The character is gone"])
  expect color_in(tab, ".trail canvas", (0.45, 0.3)) == sky
}

test "a character on white is only called a fault if there's a background to lose" {
  set_time_limit(120s)
  tab = open_tab("/?layers=lines.flats&picks=start")
  expect tab.texts(css(".choice"))[0] == "Lines and colors show, on plain white"
  tab.visit("/?layers=lines.flats.background&picks=start")
  expect tab.texts(css(".choice"))[1] == "My background has gone missing"
}
