// The tally, and the trail of answers beside each screen.
import test_tabs { BrowserTab, css, open_tab }
import ./captions {
  bleed, clean, complete, contained, fills_meet, fringe, lines_on_white, scenery_only,
}
import ./page_helpers {
  after_picking, beside_ear, color_in, heading, her_fix, her_picks, in_round_two, pick_each,
  shaded_sky, sky, tally,
}

with test_tabs

test "the tally counts the stacks that still fit" {
  set_time_limit(120s)

  // Three papers by two blend modes by three edges by two blend modes.
  tab = open_tab("/?layers=lines.flats&order=known&picks=start")
  expect tab.texts(css(".tally")) == ["36 of 36 possible stacks still fit"]

  // Only white paper on Normal hides the flats.
  pick_each(tab, [lines_on_white])
  expect tab.texts(css(".tally")) == ["6 of 36 possible stacks still fit"]
}

test "the trail shows the picture that was picked" {
  set_time_limit(120s)
  tab = after_picking([scenery_only])
  expect color_in(tab, ".trail canvas", (0.45, 0.3)) == sky
}

test "an answer that was given with a layer hidden is shown with it hidden" {
  set_time_limit(120s)
  tab = after_picking(her_picks[..5])
  eye = (0.69, 0.29)
  expect tab.texts(css(".trail li:last-child small")) == ["Fills, line art hidden"]
  expect color_in(tab, ".trail li:last-child canvas", eye) == sky
  expect color_in(tab, ".trail li:nth-child(3) canvas", eye) == (0x2b, 0x1d, 0x2e)
}

test "changing an earlier answer forgets the ones after it" {
  set_time_limit(120s)
  tab = after_picking(her_picks[..4])
  tab.click("Change: Edges: {fringe}")
  pick_each(tab, [bleed])
  expect tab.texts(css(".answer")) == [her_picks[0], bleed]
}

// What each row of the trail says, after the first, which has her layers.
fn trail(tab: BrowserTab) -> List<Text> { tab.texts(css(".trail :is(.answer, .made)")) }

test "the trail keeps each round's answers and pictures, and its row reopens the fix between them" {
  set_time_limit(120s)
  second: List<Text> = [complete, clean, contained, fills_meet]
  tab = in_round_two()
  pick_each(tab, second)
  for _ in 0..2 {
    expect trail(tab) == her_picks + ["You made 2 changes"] + second
    expect tab.count(css(".trail li")) == 12
    expect color_in(tab, ".trail li:nth-child(4) canvas", beside_ear) == shaded_sky
    expect color_in(tab, ".trail li:nth-child(11) canvas", beside_ear) == sky
    tab.reload()
  }

  tab.click("You made 2 changes")
  expect heading(tab) == "2 changes should fix it" and tally(tab) == "15 of 5,184"
  expect trail(tab) == her_picks
}

test "reopening an answer of any round forgets all that came after it" {
  set_time_limit(120s)
  tab = open_tab("{her_fix}.changed.complete.fringe.contained.fills_meet.changed")
  expect trail(tab)
    == her_picks
      + ["You made 2 changes", complete, fringe, contained, fills_meet, "You made 1 change"]
  tab.click("Change: Where shadows land: {contained}")
  expect trail(tab) == her_picks + ["You made 2 changes", complete, fringe]
  tab.click(css(".trail li:nth-child(3) button"))
  expect trail(tab) == her_picks[..1]
  expect heading(tab) == "Zoom in on a line. Which is closest?"
}
