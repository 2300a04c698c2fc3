// Whole visits, in which one colorist goes from round to round. What a single screen shows is
// tested beside its view.
import test_tabs { BrowserTab, css, open_tab }
import ./captions {
  behind, bleed, clean, colors_solid, complete, contained, darker, fills_meet, fringe, lighter,
  lines_buried, lines_on_white, on_white, opaque, scenery_only, spilling, unseen,
}
import ./page_helpers {
  after_picking, asked_before, avoid_a_double_click, before_picture, beside_ear, changes, color_in,
  doubts, heading, her_changes, her_fix, her_picks, in_round_two, in_stack, made_them, out_of_sight,
  pick_each, repeat_notices, round_label, skip_questions, sky, tally, usual_form,
}

with test_tabs

test "README.md's example gets its fix, by the captions and by the address" {
  set_time_limit(120s)
  tab = after_picking(her_picks)
  expect heading(tab) == "2 changes should fix it" and changes(tab) == her_changes
  screen = tab.texts(css("main"))
  tab.visit(her_fix)
  expect tab.texts(css("main")) == screen
}

test "a halo was hiding behind the short fills" {
  set_time_limit(120s)
  tab = in_round_two()
  pick_each(tab, [complete, fringe, contained, fills_meet])
  expect heading(tab) == "1 more change should fix it" and tally(tab) == "1 of 45"
  expect changes(tab) == ["Set the line art to Multiply"] and repeat_notices(tab) == []
  expect in_stack(tab, "Your stack", ".tags > *")
    == ["White, erased", "Normal", "Multiply", "Clipped", "Fills under the lines", "Normal"]
  expect color_in(tab, before_picture, beside_ear) == sky
  expect not tab.is_visible(out_of_sight)

  tab.click(made_them)
  expect round_label(tab) == ["Round 3"] and tally(tab) == "2 of 2"
  pick_each(tab, [clean])
  expect heading(tab) == "That should have fixed it"
}

test "a scan hid sloppy fills" {
  set_time_limit(120s)
  tab = after_picking([
    lines_on_white, unseen, fills_meet,
    colors_solid, contained, darker,
  ])
  expect changes(tab) == ["Set the line art to Multiply"]
  tab.click(made_them)
  expect tally(tab) == "4 of 4"
  pick_each(tab, [complete, bleed])
  expect changes(tab) == ["Trim the flats back to the middle of the lines"]
  expect tally(tab) == "1 of 4"
}

test "a move undid her clipping, or wasn't made" {
  set_time_limit(120s)
  move = "Move the shadows to just under the line art"
  tab = after_picking(
    [clean, fills_meet],
    form: "/?layers=lines.flats.shadows.background&order=known&told=lines_clear.lines_normal.flats_normal.shadows_multiply.shadows_clipped",
  )
  expect changes(tab) == [move]
  tab.click(made_them)
  expect tally(tab) == "4 of 4"
  expect tab.texts(css(".choice")) == [contained, spilling, behind]

  pick_each(tab, [spilling])
  expect changes(tab) == ["Clip the shadows to the flats"] and repeat_notices(tab) == []
  expect in_stack(tab, "Your stack", "mark") == ["Not clipped"]

  tab.back()
  pick_each(tab, [behind])

  // Shadows that are still clipped to the background are hidden along with it.
  expect tab.texts(css(".hide-first .eye")) == ["Background"]
  pick_each(tab, [unseen])
  expect changes(tab) == [move] and repeat_notices(tab) == [asked_before]

  tab.back()
  pick_each(tab, [behind])
  expect changes(tab) == [move, "Clip the shadows to the flats"]
    and repeat_notices(tab) == [asked_before]
}

test "a skipped question comes back" {
  set_time_limit(120s)
  tab = after_picking([complete, clean, spilling])
  skip_questions(tab, 1)
  pick_each(tab, [fills_meet, spilling])
  expect tab.texts(css(".hide-first .eye")) == ["Background"]
  avoid_a_double_click()
  pick_each(tab, [spilling])
  expect changes(tab) == ["Clip the shadows to the flats"]
  tab.click(made_them)
  expect tally(tab) == "32 of 32"

  pick_each(tab, [contained])
  expect heading(tab) == "What do your shadows do to the color?"
  pick_each(tab, [opaque])
  expect changes(tab) == ["Set the shadows to Multiply"] and tally(tab) == "4 of 32"
  tab.back()
  pick_each(tab, [darker])
  expect heading(tab) == "That should have fixed it" and tally(tab) == "4 of 32"
}

const five_layers = "/?layers=lines.highlights.shadows.background.flats"

fn warnings_and_doubts(tab: BrowserTab) -> List<Text> { tab.texts(css(".alert, .doubts")) }

test "she clips her highlights as reminded, and her halo is still found" {
  set_time_limit(120s)
  tab = open_tab(
    "/?layers=background.highlights.lines.flats&order=known&picks=start.on_white.fringe.spilling.darker"
  )
  expect heading(tab) == "4 changes should fix it" and tab.count(css(".reminder")) == 1
  tab.click(made_them)
  expect tally(tab) == "104 of 104"
  pick_each(tab, [complete, fringe, contained, lighter, fills_meet])
  expect changes(tab) == ["Set the line art to Multiply"] and warnings_and_doubts(tab) == []

  tab.click(made_them)
  pick_each(tab, [clean])
  expect heading(tab) == "That should have fixed it" and round_label(tab) == ["Round 3"]
}

test "she clips her shadows as reminded, and is offered their look" {
  set_time_limit(120s)
  tab = open_tab(
    "/?layers=flats.shadows.lines.background&picks=start.lines_buried.clean.behind.lighter.fills_meet.lines_on_scenery"
  )
  expect heading(tab) == "2 changes should fix it"
  tab.click(made_them)
  expect tally(tab) == "48 of 48"
  pick_each(tab, [lines_buried])
  expect tab.texts(css(".choice")).has(contained)
  pick_each(tab, [contained, darker])
  expect changes(tab) == ["Move the line art to the top"]
}

test "she can only clip her shadows, and isn't asked for the same move for ever" {
  set_time_limit(120s)
  tab = open_tab(
    "/?layers=lines.flats.shadows.highlights&picks=start.on_white.clean.behind.unseen.fills_meet"
  )
  expect heading(tab) == "1 change should fix it"
  tab.click(made_them)
  expect tally(tab) == "416 of 416"
  pick_each(tab, [contained, darker, unseen])
  expect changes(tab) == ["Move the line art to the top"]

  tab.click(made_them)
  pick_each(tab, [contained, unseen])
  expect changes(tab).first() == "Move the highlights to just under the line art"
}

test "one move unclips both her shadows and her highlights" {
  set_time_limit(120s)
  tab = open_tab(
    "{five_layers}&picks=start.lines_on_scenery.spilling.darker.spilling.lighter.spilling.clean.unseen.unseen"
  )
  expect heading(tab) == "1 change should fix it"
  tab.click(made_them)
  expect tally(tab) == "128 of 128"
  pick_each(tab, [complete, spilling, spilling])
  expect changes(tab) == ["Clip the shadows to the flats", "Clip the highlights to the flats"]
}

test "she puts the order right as a doubt says, and her solid shadows are still found" {
  set_time_limit(120s)
  tab = open_tab(
    "/?layers=background.shadows.lines.flats&picks=start.scenery_only.unseen.on_white.clean.spilling.darker"
  )
  expect heading(tab) == "2 changes should fix it"
  expect doubts(tab).first() == "Make sure that your layers end up in the corrected stack’s order."
  tab.click(made_them)
  expect tally(tab) == "392 of 392"
  pick_each(tab, [complete, clean, contained])
  expect heading(tab) == "What do your shadows do to the color?"
  pick_each(tab, [opaque])
  expect changes(tab) == ["Set the shadows to Multiply"]
}

test "her clipping keeps getting lost, and it takes five rounds" {
  set_time_limit(120s)
  clip = "Clip the shadows to the flats"
  tab = after_picking([scenery_only, unseen, on_white, clean, spilling, darker])
  expect changes(tab) == ["Move the background to just under the flats", clip]

  tab.click(made_them)
  pick_each(tab, [complete, clean, spilling, darker, spilling])
  expect tally(tab) == "8 of 392" and changes(tab) == [clip]
  expect repeat_notices(tab) == [asked_before]

  tab.click(made_them)
  pick_each(tab, [unseen])
  expect tally(tab) == "3 of 16" and changes(tab) == ["Move the line art to the top"]
  expect tab.count(css(".reminder")) == 1

  tab.click(made_them)
  pick_each(tab, [spilling])
  expect tally(tab) == "6 of 12" and changes(tab) == [clip] and repeat_notices(tab) == []

  tab.click(made_them)
  pick_each(tab, [contained])
  expect tally(tab) == "3 of 12" and heading(tab) == "That should have fixed it"
  expect round_label(tab) == ["Round 5"] and doubts(tab) == []
}

test "she acts on both doubts, or on either one, and what's left is found" {
  set_time_limit(120s)
  tab = open_tab("{usual_form}&picks=start.complete.clean.unseen.fills_meet.behind")
  expect changes(tab) == ["Move the shadows to just under the line art"]
  expect doubts(tab) == [
    "Make sure that the shadows are clipped.",
    "Make sure that the shadows are set to Multiply.",
  ]

  tab.click(made_them)
  expect tally(tab) == "32 of 32"
  (reach, tone, title, change) = each(
    (contained, darker, "That should have fixed it", ""),
    (contained, opaque, "1 more change should fix it", "Set the shadows to Multiply"),
    (spilling, darker, "1 more change should fix it", "Clip the shadows to the flats"),
  )

  pick_each(tab, [reach, tone])
  expect heading(tab) == title and changes(tab).join("; ") == change
  expect tally(tab) == "4 of 32" and doubts(tab) == []
}

test "a round opens after five layers, eight doubts and hardly an answer" {
  set_time_limit(120s)
  tab = open_tab("{five_layers}&picks=start.scenery_only{".unsure".repeat(6)}")
  expect tab.count(css(".doubts li")) == 8
  tab.click(made_them)
  expect round_label(tab) == ["Round 2"] and tally(tab) == "82,944 of 82,944"
}
