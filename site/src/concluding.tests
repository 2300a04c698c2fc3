// A round's last screen, in each of its endings. Its list of changes is tested in changes.tests.
import test_tabs { BrowserTab, css, open_tab }
import ./captions { clean, complete, contained, darker, fills_meet }
import ./page_helpers {
  after_picking, after_picture, before_picture, beside_ear, brown_fur, changes, color_in, doubts,
  expect_no_changes, form_in, heading, her_changes, her_picks, in_round_two, in_stack, made_them,
  out_of_sight, pick_each, round_label, shaded_fur, shaded_side, shaded_sky, shaded_tail,
  skip_questions, sky, tally, usual_form,
}

with test_tabs

test "pale fringes and spilled shadows end in two changes, and pictures that show them" {
  set_time_limit(120s)
  tab = after_picking(her_picks)
  expect heading(tab) == "2 changes should fix it"
  expect changes(tab) == her_changes
  expect in_stack(tab, "Your stack", "mark") == ["Not clipped", "Fills stop short"]
  expect in_stack(tab, "Corrected stack", "mark") == ["Clipped", "Fills under the lines"]
  expect in_stack(tab, "Corrected stack", ".tags span")
    == ["Transparent", "Normal", "Multiply", "Normal"]
  expect doubts(tab) == [
    "If there’s any white on the line art’s layer, set it to Multiply.",
    "Make sure that your layers end up in the corrected stack’s order.",
  ]
  expect tab.count(css(".alert, .reminder")) == 0

  expect color_in(tab, before_picture, beside_ear) == shaded_sky
  expect color_in(tab, after_picture, beside_ear) == sky
  expect color_in(tab, after_picture, shaded_tail) == shaded_fur
  expect color_in(tab, "canvas[aria-label='Before change 2']", beside_ear) == shaded_sky
  expect color_in(tab, "canvas[aria-label='After change 2']", beside_ear) == sky
}

test "a scan at the bottom of the stack is moved and multiplied, and never merged or deleted" {
  set_time_limit(120s)
  tab = open_tab(
    "/?layers=flats.background.lines&order=known&told=lines_on_white.lines_normal.flats_normal&picks=start.clean.fills_meet"
  )
  expect changes(tab) == ["Move the line art to the top", "Set the line art to Multiply"]
  expect in_stack(tab, "Your stack", "b") == ["Flats", "Background", "Line art"]
  expect in_stack(tab, "Your stack", "mark") == ["Out of place", "Normal"]
  expect in_stack(tab, "Corrected stack", "b") == ["Line art", "Flats", "Background"]
  expect in_stack(tab, "Corrected stack", "mark") == ["Moved", "Multiply"]
  expect tab.count(css(".doubts")) == 0
}

test "a healthy stack has nothing to change, and Start over forgets it" {
  set_time_limit(120s)
  tab = open_tab("/?layers=lines.flats&picks=start.on_white.clean.fills_meet")
  expect heading(tab) == "We found nothing to change"
  expect changes(tab) == []
  tab.click("Start over")
  expect tab.texts(css(".layer-name b")) == ["Line art", "Shadows", "Flats", "Background"]
}

const disagreement = "What you saw with the line art hidden doesn’t fit the edges that you picked earlier. We went by the hidden line art, which is easier to judge."

test "answers that disagree are pointed out, and Back reopens the last one" {
  set_time_limit(120s)
  tab = open_tab("/?layers=lines.flats&picks=start.on_white.clean.gaps")
  expect heading(tab) == "1 change should fix it"
  expect tab.texts(css(".alert")) == [disagreement]
  tab.click("Back")
  expect heading(tab) == "What’s left where the lines were?"
}

test "zooming in on one picture zooms the other" {
  set_time_limit(120s)
  tab = open_tab("/?layers=lines.flats&picks=start.on_white.fringe.gaps")
  width = tab.bounding_box(css(after_picture)).width
  tab.click(css("[data-side=Before] button[aria-label='Zoom in']"))

  // The zoom glides to its new size.
  test_tabs.wait(1s)
  expect tab.bounding_box(css(after_picture)).width > 1.9 * width
}

test "each row of a stack shows its own layer" {
  set_time_limit(120s)
  tab = open_tab(
    "/?layers=background.flats.lines&order=known&told=lines_on_white&picks=start.unsure.unsure"
  )
  corner = (0.3, 0.04)
  expect color_in(tab, "[aria-label='Your stack'] li:first-child canvas", corner) == sky
  expect color_in(tab, "[aria-label='Corrected stack'] li:first-child canvas", corner)
    == (255, 255, 255)
}

// All that the last screen says outside its headings and lists.
fn sentences(tab: BrowserTab) -> List<Text> {
  tab.texts(css(".concluding p:not(li p), .concluding > small"))
}

test "with changes, she's asked to compare, and the doubts come last" {
  set_time_limit(120s)
  tab = after_picking(her_picks)
  expect tab.texts(css(".concluding h2"))
    == ["What to change", "Your stack", "Corrected stack", "If it still looks wrong"]
  expect sentences(tab) == [
    "Here’s our fox in your stack, and in the corrected one. Zoom in on either to compare them.",
    "Wherever you weren’t sure, “Your stack” has the likeliest setting that fits your answers.",
    "Your answers also fit some less likely stacks, which these would take care of.",
  ]
}

test "if she could never tell, the doubts come first, and the trail leads back" {
  set_time_limit(120s)
  tab = after_picking([])
  skip_questions(tab, 5)
  expect heading(tab) == "We couldn’t narrow it down"
  expect tab.texts(css("hgroup + .doubts h2")) == ["What to check"]
  expect doubts(tab) == [
    "Make sure that the shadows are clipped.",
    "Make sure that the flats end under the lines.",
    "If there’s any white on the line art’s layer, set it to Multiply.",
    "Make sure that the shadows are set to Multiply.",
    "Make sure that your layers end up in the corrected stack’s order.",
    "Make sure that the flats are set to Normal.",
  ]
  expect sentences(tab) == [
    "Any of these could be the trouble. To narrow it down, go back to a question that you skipped, by choosing an “I can’t tell” in your answers.",
    "Wherever you weren’t sure, “Your stack” has the likeliest setting that fits your answers. It needs no changes, so it’s also the corrected stack.",
    out_of_sight,
  ]
  expect_no_changes(tab)

  tab.click("Change: Edges: I can’t tell")
  expect heading(tab) == "Zoom in on a line. Which is closest?"
}

test "a healthy stack is shown once" {
  set_time_limit(120s)
  tab = after_picking([complete, clean, contained, darker, fills_meet])
  expect heading(tab) == "We found nothing to change"
  expect_no_changes(tab)
  expect in_stack(tab, "Your stack", "b") == ["Line art", "Shadows", "Flats", "Background"]
  expect tab.texts(css(".concluding figcaption")) == ["Our fox in your stack"]
  expect color_in(tab, ".concluding canvas.picture", shaded_tail) == shaded_fur
}

test "it only couldn't narrow it down with no changes, some doubts and a skipped question" {
  set_time_limit(120s)
  tab = open_tab("/?layers=lines.flats&picks=start.on_white.clean.fills_meet")
  expect heading(tab) == "We found nothing to change"
  expect tab.texts(css(".concluding h2")) == ["Your stack", "If it still looks wrong"]

  tab.visit("/?layers=lines.flats.background&picks=start.complete.clean.unsure")
  expect heading(tab) == "We found nothing to change"
  expect tab.texts(css(".concluding h2")) == ["Your stack"]

  tab.visit("/?layers=lines.flats.background&picks=start.complete.fringe.unsure")
  expect heading(tab) == "1 change should fix it"
  expect tab.texts(css(".doubts h2")) == ["If it still looks wrong"]
}

// The last screen's headings and its warning, from the top.
fn outline(tab: BrowserTab) -> List<Text> { tab.texts(css(".concluding :is(h1, h2, .alert)")) }

test "the warning comes after what to check, but before any changes" {
  set_time_limit(120s)
  picks = "start.complete.fringe.unsure.darker.fills_meet.clean"
  tab = open_tab("{usual_form}&order=known&told=lines_clear&picks={picks}.unsure")
  expect outline(tab) == ["We couldn’t narrow it down", "What to check", disagreement, "Your stack"]
  expect doubts(tab) == ["Make sure that the shadows are clipped."] and tally(tab) == "4 of 72"

  tab.click("Back")
  pick_each(tab, [darker])
  expect outline(tab)
    == ["1 change should fix it", disagreement, "What to change", "Your stack", "Corrected stack"]
  expect changes(tab) == ["Clip the shadows to the flats"] and tally(tab) == "2 of 72"
}

test "with nothing to change, the warning comes first and the doubts last" {
  set_time_limit(120s)
  tab = open_tab("/?layers=lines.flats&order=known&told=lines_clear&picks=start.fringe.fills_meet")
  expect outline(tab)
    == ["We found nothing to change", disagreement, "Your stack", "If it still looks wrong"]
  expect doubts(tab) == [
    "Make sure that the flats end under the lines.",
    "Make sure that the flats are set to Normal.",
  ]
  expect tally(tab) == "8 of 12"
}

test "if the changes worked, the next round says so, and shows her stack once" {
  set_time_limit(120s)
  tab = in_round_two()
  pick_each(tab, [complete, clean, contained, fills_meet])
  expect heading(tab) == "That should have fixed it" and tally(tab) == "4 of 45"
  expect tab.count(css(".doubts")) == 0
  expect_no_changes(tab)
  expect color_in(tab, ".concluding canvas.picture", beside_ear) == sky
}

test "if she can't tell in a later round, it couldn't be narrowed down, and there's no going on" {
  set_time_limit(120s)
  tab = in_round_two()
  skip_questions(tab, 5)
  expect heading(tab) == "We couldn’t narrow it down" and tally(tab) == "45 of 45"
  expect tab.texts(css("hgroup + .doubts h2")) == ["What to check"]
  expect doubts(tab) == [
    "If there’s any white on the line art’s layer, set it to Multiply.",
    "Make sure that your layers end up in the corrected stack’s order.",
    "Make sure that the flats end under the lines.",
    "Make sure that the shadows are clipped.",
  ]
  expect_no_changes(tab)

  screen = tab.texts(css("main"))
  tab.visit("{tab.address()}.changed.complete")
  expect tab.texts(css("main")) == screen
}

test "a question that was skipped in an earlier round doesn't leave this one inconclusive" {
  set_time_limit(120s)
  tab = open_tab("/?layers=lines.flats&picks=start.on_white.fringe_and_bleed.unsure.changed.clean")
  expect heading(tab) == "That should have fixed it"
  expect tab.texts(css(".doubts :is(h2, li)"))
    == ["If it still looks wrong", "Make sure that the flats are set to Normal."]
}

test "with nothing to ask, a round goes straight to its end, and Back reopens the fix" {
  set_time_limit(120s)

  // On plain white, flats look the same on Multiply as on Normal.
  tab = after_picking(
    [clean, fills_meet],
    form: "/?layers=lines.flats&order=known&told=lines_clear.lines_normal.flats_multiply",
  )
  expect changes(tab) == ["Set the flats to Normal"]
  tab.click(made_them)
  expect heading(tab) == "That should have fixed it" and tally(tab) == "2 of 2"
  expect round_label(tab) == ["Round 2"] and tab.is_focused(css("h1"))
  tab.click("Back")
  expect heading(tab) == "1 change should fix it"
}

// Her brown paint, and the sky multiplied by it.
const brown = (0xa0, 0x78, 0x50)
const brown_sky = (0x78, 0x6b, 0x4c)

test "the fix, its changes, its stacks and the trail are painted in her color" {
  set_time_limit(120s)
  tab = after_picking(her_picks, form: form_in("a07850"))
  expect tally(tab) == "15 of 5,184"
  expect changes(tab) == her_changes
  for canvas in [before_picture, after_picture, ".trail li:nth-child(2) canvas"] {
    expect color_in(tab, canvas, shaded_side) == brown_fur
  }

  expect color_in(tab, before_picture, beside_ear) == brown_sky
  expect color_in(tab, after_picture, beside_ear) == sky
  expect color_in(tab, "canvas[aria-label='Before change 2']", beside_ear) == brown_sky
  expect color_in(tab, "canvas[aria-label='After change 2']", shaded_side) == brown_fur
  for title in ["Your stack", "Corrected stack"] {
    expect color_in(tab, "[aria-label='{title}'] li:nth-child(2) canvas", shaded_tail) == brown
  }
}

test "an ending with no changes is painted in her color" {
  set_time_limit(120s)
  tab = open_tab("{form_in("a07850")}&picks=start.complete.clean.contained.darker.fills_meet")
  expect color_in(tab, "[data-side='Our fox in your stack'] canvas", shaded_side) == brown_fur
}
