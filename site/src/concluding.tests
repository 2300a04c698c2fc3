import test_tabs { BrowserTab, css, open_tab }
import ./captions {
  clean, complete, contained, darker, fills_meet, lines_buried, on_white, scenery_only, unseen,
}
import ./page_helpers {
  after_picking, after_picture, before_picture, beside_ear, brown_fur, changes, color_in,
  expect_no_changes, form_in, heading, her_changes, her_picks, in_stack, out_of_sight, shaded_fur,
  shaded_side, shaded_sky, shaded_tail, skip_questions, sky, tally,
}

with test_tabs

test "pale fringes and spilled shadows end in two changes, and pictures that show them" {
  set_time_limit(120s)
  tab = after_picking(her_picks)
  expect heading(tab) == "2 changes should fix it"
  expect changes(tab) == her_changes
  expect in_stack(tab, "Your stack", "mark") == ["Not clipped", "Fills stop short"]
  expect in_stack(tab, "Corrected stack", "mark") == ["Clipped", "Fills under the lines"]
  expect in_stack(tab, "Corrected stack", ".tags span")
    == ["Transparent", "Normal", "Multiply", "Normal"]
  expect tab.texts(css(".doubts li")) == [
    "If there’s any white on the line art’s layer, set it to Multiply.",
    "Make sure that your layers end up in the corrected stack’s order.",
  ]
  expect tab.count(css(".alert, .reminder")) == 0

  expect color_in(tab, before_picture, beside_ear) == shaded_sky
  expect color_in(tab, after_picture, beside_ear) == sky
  expect color_in(tab, after_picture, shaded_tail) == shaded_fur
  expect color_in(tab, "canvas[aria-label='Before change 2']", beside_ear) == shaded_sky
  expect color_in(tab, "canvas[aria-label='After change 2']", beside_ear) == sky
}

test "a scan at the bottom of the stack is moved and multiplied, and never merged or deleted" {
  set_time_limit(120s)
  tab = open_tab(
    "/?layers=flats.background.lines&order=known&told=lines_on_white.lines_normal.flats_normal&picks=start.clean.fills_meet"
  )
  expect changes(tab) == ["Move the line art to the top", "Set the line art to Multiply"]
  expect in_stack(tab, "Your stack", "b") == ["Flats", "Background", "Line art"]
  expect in_stack(tab, "Your stack", "mark") == ["Out of place", "Normal"]
  expect in_stack(tab, "Corrected stack", "b") == ["Line art", "Flats", "Background"]
  expect in_stack(tab, "Corrected stack", "mark") == ["Moved", "Multiply"]
  expect tab.count(css(".doubts")) == 0
}

test "a healthy stack has nothing to change, and Start over forgets it" {
  set_time_limit(120s)
  tab = open_tab("/?layers=lines.flats&picks=start.on_white.clean.fills_meet")
  expect heading(tab) == "We found nothing to change"
  expect changes(tab) == []
  tab.click("Start over")
  expect tab.texts(css(".layer-name b")) == ["Line art", "Shadows", "Flats", "Background"]
}

test "answers that disagree are pointed out, and Back reopens the last one" {
  set_time_limit(120s)
  tab = open_tab("/?layers=lines.flats&picks=start.on_white.clean.gaps")
  expect heading(tab) == "1 change should fix it"
  expect tab.texts(css(".alert")) == [
    "What you saw with the line art hidden doesn’t fit the edges that you picked earlier. We went by the hidden line art, which is easier to judge.",
  ]
  tab.click("Back")
  expect heading(tab) == "What’s left where the lines were?"
}

test "zooming in on one picture zooms the other" {
  set_time_limit(120s)
  tab = open_tab("/?layers=lines.flats&picks=start.on_white.fringe.gaps")
  width = tab.bounding_box(css(after_picture)).width
  tab.click(css("[data-side=Before] button[aria-label='Zoom in']"))

  // The zoom glides to its new size.
  test_tabs.wait(1s)
  expect tab.bounding_box(css(after_picture)).width > 1.9 * width
}

test "each row of a stack shows its own layer" {
  set_time_limit(120s)
  tab = open_tab(
    "/?layers=background.flats.lines&order=known&told=lines_on_white&picks=start.unsure.unsure"
  )
  corner = (0.3, 0.04)
  expect color_in(tab, "[aria-label='Your stack'] li:first-child canvas", corner) == sky
  expect color_in(tab, "[aria-label='Corrected stack'] li:first-child canvas", corner)
    == (255, 255, 255)
}

test "line art that may be a scan is set to Multiply once it's over the flats" {
  set_time_limit(120s)
  tab = after_picking([lines_buried, clean], form: "/?layers=flats.lines&order=known")
  expect heading(tab) == "2 changes should fix it"
  expect changes(tab) == ["Move the line art to the top", "Set the line art to Multiply"]
  expect tab.texts(css(".changes h3 + p")) == [
    "Whatever is above the ink can paint over it, or get clipped to it.",
    "This is in case your line art is on white paper, which would now hide your colors. If it’s transparent, Multiply is harmless.",
  ]
  expect in_stack(tab, "Your stack", "li:last-child .tags > *")
    == ["Out of place", "Transparent", "Normal"]
  expect in_stack(tab, "Corrected stack", "li:first-child .tags > *")
    == ["Moved", "Transparent", "Multiply"]
  expect tally(tab) == "6 of 36"
  expect tab.count(css(".reminder, .doubts")) == 0
}

test "line art that she says is transparent is only moved" {
  set_time_limit(120s)
  tab = after_picking(
    [lines_buried, clean],
    form: "/?layers=flats.lines&order=known&told=lines_clear",
  )
  expect changes(tab) == ["Move the line art to the top"]
  expect in_stack(tab, "Corrected stack", "li:first-child .tags > *")
    == ["Moved", "Transparent", "Normal"]
}

const reminder = "Moving a layer can turn clipping on or off. Afterwards, check that the shadows are clipped to the flats, and that nothing else is clipped."

test "a move is followed by a reminder about clipping, which isn't one of the changes" {
  set_time_limit(120s)
  tab = after_picking(
    [lines_buried, clean, contained, darker],
    form: "/?layers=lines.shadows.flats",
  )
  expect heading(tab) == "2 changes should fix it"
  expect changes(tab) == ["Move the line art to the top", "Set the line art to Multiply"]
  expect tab.texts(css(".changes ol + .reminder")) == [reminder]
  expect tab.texts(css(".trail small"))
    == ["Your layers", "Whole panel", "Edges", "Where shadows land", "Shadow color"]
}

test "a move that lifts no paper over the flats isn't followed by Multiply" {
  set_time_limit(120s)
  tab = after_picking([scenery_only, unseen, on_white, clean, contained, darker])
  expect heading(tab) == "1 change should fix it"
  expect changes(tab) == ["Move the background to just under the flats"]
  expect tab.texts(css(".reminder")) == [reminder]
  expect tab.texts(css(".doubts li")) == [
    "Make sure that the flats are set to Normal.",
    "Make sure that your layers end up in the corrected stack’s order.",
    "If there’s any white on the line art’s layer, set it to Multiply.",
  ]
}

// All that the last screen says outside its headings and lists.
fn sentences(tab: BrowserTab) -> List<Text> {
  tab.texts(css(".concluding p:not(li p), .concluding > small"))
}

test "with changes, she's asked to compare, and the doubts come last" {
  set_time_limit(120s)
  tab = after_picking(her_picks)
  expect tab.texts(css(".concluding h2"))
    == ["What to change", "Your stack", "Corrected stack", "If it still looks wrong"]
  expect sentences(tab) == [
    "Here’s our fox in your stack, and in the corrected one. Zoom in on either to compare them.",
    "Wherever you weren’t sure, “Your stack” has the likeliest setting that fits your answers.",
    "Your answers also fit some less likely stacks, which these would take care of.",
  ]
}

test "if she could never tell, the doubts come first, and the trail leads back" {
  set_time_limit(120s)
  tab = after_picking([])
  skip_questions(tab, 5)
  expect heading(tab) == "We couldn’t narrow it down"
  expect tab.texts(css("hgroup + .doubts h2")) == ["What to check"]
  expect tab.texts(css(".doubts li")) == [
    "Make sure that the shadows are clipped.",
    "Make sure that the flats end under the lines.",
    "If there’s any white on the line art’s layer, set it to Multiply.",
    "Make sure that the shadows are set to Multiply.",
    "Make sure that your layers end up in the corrected stack’s order.",
    "Make sure that the flats are set to Normal.",
  ]
  expect sentences(tab) == [
    "Any of these could be the trouble. To narrow it down, go back to a question that you skipped, by choosing an “I can’t tell” in your answers.",
    "Wherever you weren’t sure, “Your stack” has the likeliest setting that fits your answers. It needs no changes, so it’s also the corrected stack.",
    out_of_sight,
  ]
  expect_no_changes(tab)

  tab.click("Change: Edges: I can’t tell")
  expect heading(tab) == "Zoom in on a line. Which is closest?"
}

test "a healthy stack is shown once" {
  set_time_limit(120s)
  tab = after_picking([complete, clean, contained, darker, fills_meet])
  expect heading(tab) == "We found nothing to change"
  expect_no_changes(tab)
  expect in_stack(tab, "Your stack", "b") == ["Line art", "Shadows", "Flats", "Background"]
  expect tab.texts(css(".concluding figcaption")) == ["Our fox in your stack"]
  expect color_in(tab, ".concluding canvas.picture", shaded_tail) == shaded_fur
}

test "it only couldn't narrow it down with no changes, some doubts and a skipped question" {
  set_time_limit(120s)
  tab = open_tab("/?layers=lines.flats&picks=start.on_white.clean.fills_meet")
  expect heading(tab) == "We found nothing to change"
  expect tab.texts(css(".concluding h2")) == ["Your stack", "If it still looks wrong"]

  tab.visit("/?layers=lines.flats.background&picks=start.complete.clean.unsure")
  expect heading(tab) == "We found nothing to change"
  expect tab.texts(css(".concluding h2")) == ["Your stack"]

  tab.visit("/?layers=lines.flats.background&picks=start.complete.fringe.unsure")
  expect heading(tab) == "1 change should fix it"
  expect tab.texts(css(".doubts h2")) == ["If it still looks wrong"]
}

// Her brown paint, and the sky multiplied by it.
const brown = (0xa0, 0x78, 0x50)
const brown_sky = (0x78, 0x6b, 0x4c)

test "the fix, its changes, its stacks and the trail are painted in her color" {
  set_time_limit(120s)
  tab = after_picking(her_picks, form: form_in("a07850"))
  expect tally(tab) == "15 of 5,184"
  expect changes(tab) == her_changes
  for canvas in [before_picture, after_picture, ".trail li:nth-child(2) canvas"] {
    expect color_in(tab, canvas, shaded_side) == brown_fur
  }

  expect color_in(tab, before_picture, beside_ear) == brown_sky
  expect color_in(tab, after_picture, beside_ear) == sky
  expect color_in(tab, "canvas[aria-label='Before change 2']", beside_ear) == brown_sky
  expect color_in(tab, "canvas[aria-label='After change 2']", shaded_side) == brown_fur
  for title in ["Your stack", "Corrected stack"] {
    expect color_in(tab, "[aria-label='{title}'] li:nth-child(2) canvas", shaded_tail) == brown
  }
}

test "an ending with no changes is painted in her color" {
  set_time_limit(120s)
  tab = open_tab("{form_in("a07850")}&picks=start.complete.clean.contained.darker.fills_meet")
  expect color_in(tab, "[data-side='Our fox in your stack'] canvas", shaded_side) == brown_fur
}
