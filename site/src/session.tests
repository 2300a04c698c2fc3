// Going from round to round, as she sees it on the page.
import test_tabs { BrowserTab, css, open_tab }
import ./captions {
  behind, bleed, clean, colors_solid, complete, contained, darker, fills_meet, fringe, gaps,
  lighter, lines_buried, lines_on_white, opaque, spilling, unseen,
}
import ./page_helpers {
  after_picking, after_picture, avoid_a_double_click, before_picture, beside_ear, brown_fur,
  changes, color_in, expect_no_changes, form_in, heading, her_fix, her_picks, in_stack, made_them,
  out_of_sight, pick_each, picture_of, shaded_fur, shaded_side, shaded_sky, skip_questions, sky,
  tally, usual_form,
}

with test_tabs

// The spec's colorist, once she has grown her flats and clipped her shadows.
fn in_round_two() -> BrowserTab {
  tab = after_picking(her_picks)
  expect tally(tab) == "15 of 5,184"
  tab.click(made_them)
  tab
}

test "going on opens the next round, which a reload and the browser's Back both keep" {
  set_time_limit(120s)
  tab = in_round_two()
  expect heading(tab) == "Which looks most like your panel?"
  expect tab.count(css(".choice")) == 2 and tally(tab) == "45 of 45"
  expect not tab.is_visible(made_them)

  pick_each(tab, [complete])
  tab.reload()
  expect heading(tab) == "Zoom in on a line. Which is closest?"
  tab.back()
  expect tally(tab) == "45 of 45"
  tab.back()
  expect heading(tab) == "2 changes should fix it" and tab.is_visible(made_them)
}

test "Back from a round's first question reopens the fix before it" {
  set_time_limit(120s)
  tab = open_tab("{her_fix}.changed.complete")
  tab.click("Back")
  expect tally(tab) == "45 of 45"
  tab.click("Back")
  expect heading(tab) == "2 changes should fix it" and tally(tab) == "15 of 5,184"
}

test "an edited address is followed up to its first step that wasn't on offer" {
  set_time_limit(120s)
  tab = open_tab("{her_fix}.clean.changed.complete")
  expect heading(tab) == "2 changes should fix it"
  tab.click(made_them)
  expect tally(tab) == "45 of 45"

  tab.visit("{her_fix}.changed.changed.complete")
  expect tally(tab) == "45 of 45"
  pick_each(tab, [complete])
  expect tab.address().ends_with(".spilling.changed.complete")
}

// What each row of the trail says, after the first, which has her layers.
fn trail(tab: BrowserTab) -> List<Text> { tab.texts(css(".trail :is(.answer, .made)")) }

test "the trail keeps each round's answers and pictures, and its row reopens the fix between them" {
  set_time_limit(120s)
  second: List<Text> = [complete, clean, contained, fills_meet]
  tab = in_round_two()
  pick_each(tab, second)
  for _ in 0..2 {
    expect trail(tab) == her_picks + ["You made 2 changes"] + second
    expect tab.count(css(".trail li")) == 12
    expect color_in(tab, ".trail li:nth-child(4) canvas", beside_ear) == shaded_sky
    expect color_in(tab, ".trail li:nth-child(11) canvas", beside_ear) == sky
    tab.reload()
  }

  tab.click("You made 2 changes")
  expect heading(tab) == "2 changes should fix it" and tally(tab) == "15 of 5,184"
  expect trail(tab) == her_picks
}

test "reopening an answer of any round forgets all that came after it" {
  set_time_limit(120s)
  tab = open_tab("{her_fix}.changed.complete.fringe.contained.fills_meet.changed")
  expect trail(tab)
    == her_picks
      + ["You made 2 changes", complete, fringe, contained, fills_meet, "You made 1 change"]
  tab.click("Change: Where shadows land: {contained}")
  expect trail(tab) == her_picks + ["You made 2 changes", complete, fringe]
  tab.click(css(".trail li:nth-child(3) button"))
  expect trail(tab) == her_picks[..1]
  expect heading(tab) == "Zoom in on a line. Which is closest?"
}

test "the same kind of screen in another round is a new screen, whose heading has the focus" {
  set_time_limit(120s)
  tab = open_tab("{her_fix}.changed")
  tab.click("Change: Whole panel: {complete}")
  expect tab.count(css(".choice")) == 7 and tab.is_focused(css("h1"))

  tab.visit("{her_fix}.changed.complete.fringe.contained.fills_meet")
  tab.click("You made 2 changes")
  expect heading(tab) == "2 changes should fix it" and tab.is_focused(css("h1"))
}

fn round(tab: BrowserTab) -> List<Text> { tab.texts(css(".round")) }

const asked_before =
  "We asked for this last time, and it may not have taken. Check that the right layer is selected."

fn notices(tab: BrowserTab) -> List<Text> { tab.texts(css(".changes .again")) }

test "each later screen shows its round, and its questions are about her file as it is now" {
  set_time_limit(120s)
  as_it_is = "Look at your file as it is now."
  tab = after_picking([])
  for pick in her_picks {
    expect round(tab) == [] and not tab.is_visible(as_it_is)
    pick_each(tab, [pick])
  }

  expect round(tab) == []
  tab.click(made_them)
  for pick in [complete, clean, contained, fills_meet] {
    expect round(tab) == ["Round 2"] and tab.is_visible(as_it_is)
    pick_each(tab, [pick])
  }

  expect round(tab) == ["Round 2"]
}

fn footer(tab: BrowserTab) -> List<Text> { tab.texts(css(".asking footer > *")) }

test "if no picture is close, round 1 points to the form, and later rounds to starting over" {
  set_time_limit(120s)
  tab = after_picking(her_picks[..3], form: form_in("808080"))
  expect footer(tab) == [
    "Back",
    "I can’t tell",
    "If none is close, a setting that you gave us may be off. Try changing it to “Not sure”.",
  ]

  for later in ["changed", "changed.complete.fringe.contained.fills_meet.changed"] {
    tab.visit("{her_fix}.{later}")
    expect footer(tab) == [
      "Back",
      "I can’t tell",
      "Start over",
      "If none is close, your file may have changed in a way that we didn’t expect. Start over, and describe it as it is now.",
    ]
  }
}

test "Start over in round 2 forgets her color, and the browser's Back returns to it" {
  set_time_limit(120s)
  tab = after_picking(her_picks, form: form_in("a07850"))
  tab.click(made_them)
  tab.click("Start over")
  expect tab.texts(css(".layer-name b")) == ["Line art", "Shadows", "Flats", "Background"]
  expect tab.value("Paint color") == "#b39ddb"

  tab.back()
  expect round(tab) == ["Round 2"] and tally(tab) == "45 of 45"
  expect color_in(tab, picture_of(complete), shaded_side) == brown_fur
}

test "it worked" {
  set_time_limit(120s)
  tab = in_round_two()
  pick_each(tab, [complete, clean, contained, fills_meet])
  expect heading(tab) == "That should have fixed it" and tally(tab) == "4 of 45"
  expect tab.count(css(".doubts")) == 0
  expect_no_changes(tab)
  expect color_in(tab, ".concluding canvas.picture", beside_ear) == sky
}

test "a halo was hiding behind the short fills" {
  set_time_limit(120s)
  tab = in_round_two()
  pick_each(tab, [complete, fringe, contained, fills_meet])
  expect heading(tab) == "1 more change should fix it" and tally(tab) == "1 of 45"
  expect changes(tab) == ["Set the line art to Multiply"] and notices(tab) == []
  expect in_stack(tab, "Your stack", ".tags > *")
    == ["White, erased", "Normal", "Multiply", "Clipped", "Fills under the lines", "Normal"]
  expect color_in(tab, before_picture, beside_ear) == sky
  expect not tab.is_visible(out_of_sight)

  tab.click(made_them)
  expect round(tab) == ["Round 3"] and tally(tab) == "2 of 2"
  pick_each(tab, [clean])
  expect heading(tab) == "That should have fixed it"
}

test "a step didn't take" {
  set_time_limit(120s)
  tab = in_round_two()
  pick_each(tab, [complete, fringe, contained, gaps])
  expect tally(tab) == "10 of 45"
  expect changes(tab) == ["Grow the flats until they run under the lines"]
  expect notices(tab) == [asked_before]
  tab.click("Copy the steps")
  expect tab.copied() == """
    1. Grow the flats until they run under the lines. On the flats, fill again with Refer Other Layers, and Area Scaling set to 2 or 3. {asked_before}

    If it still looks wrong:
    - If there’s any white on the line art’s layer, set it to Multiply.
    - Make sure that your layers end up in the corrected stack’s order.

    """

  tab.click(made_them)
  expect round(tab) == ["Round 3"] and tally(tab) == "20 of 20"
}

test "if she can't tell in a later round, it couldn't be narrowed down, and there's no going on" {
  set_time_limit(120s)
  tab = in_round_two()
  skip_questions(tab, 5)
  expect heading(tab) == "We couldn’t narrow it down" and tally(tab) == "45 of 45"
  expect tab.texts(css("hgroup + .doubts h2")) == ["What to check"]
  expect tab.texts(css(".doubts li")) == [
    "If there’s any white on the line art’s layer, set it to Multiply.",
    "Make sure that your layers end up in the corrected stack’s order.",
    "Make sure that the flats end under the lines.",
    "Make sure that the shadows are clipped.",
  ]
  expect_no_changes(tab)

  screen = tab.texts(css("main"))
  tab.visit("{tab.address()}.changed.complete")
  expect tab.texts(css("main")) == screen
}

test "a scan hid sloppy fills" {
  set_time_limit(120s)
  tab = after_picking([
    lines_on_white, unseen, fills_meet,
    colors_solid, contained, darker,
  ])
  expect changes(tab) == ["Set the line art to Multiply"]
  tab.click(made_them)
  expect tally(tab) == "4 of 4"
  pick_each(tab, [complete, bleed])
  expect changes(tab) == ["Trim the flats back to the middle of the lines"]
  expect tally(tab) == "1 of 4"
}

test "a move undid her clipping, or wasn't made" {
  set_time_limit(120s)
  move = "Move the shadows to just under the line art"
  tab = after_picking(
    [clean, fills_meet],
    form: "/?layers=lines.flats.shadows.background&order=known&told=lines_clear.lines_normal.flats_normal.shadows_multiply.shadows_clipped",
  )
  expect changes(tab) == [move]
  tab.click(made_them)
  expect tally(tab) == "4 of 4"
  expect tab.texts(css(".choice")) == [contained, spilling, behind]

  pick_each(tab, [spilling])
  expect changes(tab) == ["Clip the shadows to the flats"] and notices(tab) == []
  expect in_stack(tab, "Your stack", "mark") == ["Not clipped"]

  tab.back()
  pick_each(tab, [behind])

  // Shadows that are still clipped to the background are hidden along with it.
  expect tab.texts(css(".hide-first .eye")) == ["Background"]
  pick_each(tab, [unseen])
  expect changes(tab) == [move] and notices(tab) == [asked_before]

  tab.back()
  pick_each(tab, [behind])
  expect changes(tab) == [move, "Clip the shadows to the flats"] and notices(tab) == [asked_before]
}

test "a change is only compared with the round just before it" {
  set_time_limit(120s)

  // She missed round 1's clipping, and skipped round 2's questions on the shadows.
  tab = open_tab("{her_fix}.changed.complete.fringe.unsure.unsure.fills_meet")
  expect changes(tab) == ["Set the line art to Multiply"]
  tab.click(made_them)
  pick_each(tab, [clean, spilling])
  expect changes(tab) == ["Clip the shadows to the flats"] and notices(tab) == []
}

test "a skipped question comes back" {
  set_time_limit(120s)
  tab = after_picking([complete, clean, spilling])
  skip_questions(tab, 1)
  pick_each(tab, [fills_meet, spilling])
  expect tab.texts(css(".hide-first .eye")) == ["Background"]
  avoid_a_double_click()
  pick_each(tab, [spilling])
  expect changes(tab) == ["Clip the shadows to the flats"]
  tab.click(made_them)
  expect tally(tab) == "32 of 32"

  pick_each(tab, [contained])
  expect heading(tab) == "What do your shadows do to the color?"
  pick_each(tab, [opaque])
  expect changes(tab) == ["Set the shadows to Multiply"] and tally(tab) == "4 of 32"
  tab.back()
  pick_each(tab, [darker])
  expect heading(tab) == "That should have fixed it" and tally(tab) == "4 of 32"
}

test "a question that was skipped in an earlier round doesn't leave this one inconclusive" {
  set_time_limit(120s)
  tab = open_tab("/?layers=lines.flats&picks=start.on_white.fringe_and_bleed.unsure.changed.clean")
  expect heading(tab) == "That should have fixed it"
  expect tab.texts(css(".doubts :is(h2, li)"))
    == ["If it still looks wrong", "Make sure that the flats are set to Normal."]
}

test "with nothing to ask, a round goes straight to its end, and Back reopens the fix" {
  set_time_limit(120s)

  // On plain white, flats look the same on Multiply as on Normal.
  tab = after_picking(
    [clean, fills_meet],
    form: "/?layers=lines.flats&order=known&told=lines_clear.lines_normal.flats_multiply",
  )
  expect changes(tab) == ["Set the flats to Normal"]
  tab.click(made_them)
  expect heading(tab) == "That should have fixed it" and tally(tab) == "2 of 2"
  expect round(tab) == ["Round 2"] and tab.is_focused(css("h1"))
  tab.click("Back")
  expect heading(tab) == "1 change should fix it"
}

const five_layers = "/?layers=lines.highlights.shadows.background.flats"

fn warnings_and_doubts(tab: BrowserTab) -> List<Text> { tab.texts(css(".alert, .doubts")) }

test "she clips her highlights as reminded, and her halo is still found" {
  set_time_limit(120s)
  tab = open_tab(
    "/?layers=background.highlights.lines.flats&order=known&picks=start.on_white.fringe.spilling.darker"
  )
  expect heading(tab) == "4 changes should fix it" and tab.count(css(".reminder")) == 1
  tab.click(made_them)
  expect tally(tab) == "104 of 104"
  pick_each(tab, [complete, fringe, contained, lighter, fills_meet])
  expect changes(tab) == ["Set the line art to Multiply"] and warnings_and_doubts(tab) == []

  tab.click(made_them)
  pick_each(tab, [clean])
  expect heading(tab) == "That should have fixed it" and round(tab) == ["Round 3"]
}

test "she clips her shadows as reminded, and is offered their look" {
  set_time_limit(120s)
  tab = open_tab(
    "/?layers=flats.shadows.lines.background&picks=start.lines_buried.clean.behind.lighter.fills_meet.lines_on_scenery"
  )
  expect heading(tab) == "2 changes should fix it"
  tab.click(made_them)
  expect tally(tab) == "48 of 48"
  pick_each(tab, [lines_buried])
  expect tab.texts(css(".choice")).has(contained)
  pick_each(tab, [contained, darker])
  expect changes(tab) == ["Move the line art to the top"]
}

test "she can only clip her shadows, and isn't asked for the same move for ever" {
  set_time_limit(120s)
  tab = open_tab(
    "/?layers=lines.flats.shadows.highlights&picks=start.on_white.clean.behind.unseen.fills_meet"
  )
  expect heading(tab) == "1 change should fix it"
  tab.click(made_them)
  expect tally(tab) == "416 of 416"
  pick_each(tab, [contained, darker, unseen])
  expect changes(tab) == ["Move the line art to the top"]

  tab.click(made_them)
  pick_each(tab, [contained, unseen])
  expect changes(tab).first() == "Move the highlights to just under the line art"
}

test "one move unclips both her shadows and her highlights" {
  set_time_limit(120s)
  tab = open_tab(
    "{five_layers}&picks=start.lines_on_scenery.spilling.darker.spilling.lighter.spilling.clean.unseen.unseen"
  )
  expect heading(tab) == "1 change should fix it"
  tab.click(made_them)
  expect tally(tab) == "128 of 128"
  pick_each(tab, [complete, spilling, spilling])
  expect changes(tab) == ["Clip the shadows to the flats", "Clip the highlights to the flats"]
}

test "she puts the order right as a doubt says, and her solid shadows are still found" {
  set_time_limit(120s)
  tab = open_tab(
    "/?layers=background.shadows.lines.flats&picks=start.scenery_only.unseen.on_white.clean.spilling.darker"
  )
  expect heading(tab) == "2 changes should fix it"
  expect tab.texts(css(".doubts li")).first()
    == "Make sure that your layers end up in the corrected stack’s order."
  tab.click(made_them)
  expect tally(tab) == "392 of 392"
  pick_each(tab, [complete, clean, contained])
  expect heading(tab) == "What do your shadows do to the color?"
  pick_each(tab, [opaque])
  expect changes(tab) == ["Set the shadows to Multiply"]
}

test "a round opens after five layers, eight doubts and hardly an answer" {
  set_time_limit(120s)
  tab = open_tab("{five_layers}&picks=start.scenery_only{".unsure".repeat(6)}")
  expect tab.count(css(".doubts li")) == 8
  tab.click(made_them)
  expect round(tab) == ["Round 2"] and tally(tab) == "82,944 of 82,944"
}

test "an address with no color, or one that can't be read, gives the same fix in lavender" {
  set_time_limit(120s)
  tab = after_picking(her_picks, form: form_in("a07850"))
  fix = tab.texts(css("main"))
  tab.visit(
    each(
      "{usual_form}&order=unsure&told=&picks=start.complete.fringe.spilling.darker.gaps.spilling",
      tab.address().replace("a07850", "mud"),
    )
  )
  expect tab.texts(css("main")) == fix
  expect color_in(tab, after_picture, shaded_side) == shaded_fur
}
