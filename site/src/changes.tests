// The list of changes: its words, pictures, reminder and directions, and the copied text.
import test_tabs { css, open_tab }
import ./captions {
  clean, complete, contained, darker, fringe, gaps, lines_buried, on_white, scenery_only, spilling,
  unseen,
}
import ./page_helpers {
  after_picking, asked_before, changes, color_in, doubts, fur, heading, her_changes, her_fix,
  in_round_two, in_stack, made_them, pick_each, repeat_notices, round_label, sky, tally, usual_form,
}

with test_tabs

const halo_and_bleed =
  "/?layers=lines.flats.background&picks=start.complete.fringe_and_bleed.fills_meet"

test "the directions follow the painting program, which is remembered" {
  set_time_limit(120s)
  tab = open_tab(her_fix)
  expect tab.texts(css(".directions"))[1]
    .starts_with("In Clip Studio Paint: Select the layer, and turn on Clip")
  tab.type("Your painting program", "Procreate")
  tab.reload()
  expect tab.texts(css(".directions"))[1]
    == "In Procreate: Select the layer, tap its thumbnail, and choose Clipping Mask."
}

test "her program lasts into the next round" {
  set_time_limit(120s)
  tab = open_tab("{usual_form}&picks=start.complete.clean.unseen.fills_meet.behind")
  tab.type("Your painting program", "Krita")
  tab.click(made_them)
  pick_each(tab, [spilling, darker])
  expect tab.texts(css(".directions"))
    == ["In Krita: Put it in one group with the flats, and click its α to turn on Inherit Alpha."]
}

test "the steps and the doubts are copied as they're listed" {
  set_time_limit(120s)
  tab = open_tab(her_fix)
  tab.type("Your painting program", "Photoshop")
  tab.click("Copy the steps")
  expect tab.is_visible("Copied.")
  expect tab.copied() == """
    1. Grow the flats until they run under the lines. On the flats, pick a color with the Magic Wand, choose Select › Modify › Expand, and fill it again.
    2. Clip the shadows to the flats. Select the layer, and choose Layer › Create Clipping Mask.

    If it still looks wrong:
    - If there’s any white on the line art’s layer, set it to Multiply.
    - Make sure that your layers end up in the corrected stack’s order.

    """
}

test "the reminder is copied after the steps, and nothing follows if there are no doubts" {
  set_time_limit(120s)
  tab = open_tab("/?layers=lines.shadows.flats&picks=start.lines_buried.clean.contained.darker")
  tab.click("Copy the steps")
  expect tab.copied() == """
    1. Move the line art to the top. Drag it there in the list of layers.
    2. Set the line art to Multiply. Select the layer, and pick the mode from the menu above the list of layers.
    Moving a layer can turn clipping on or off. Afterwards, check that the shadows are clipped to the flats, and that nothing else is clipped.

    """
}

// This is the cheek's blush in the close-up, and the muzzle in the whole panel.
const middle = (0.5, 0.47)
const blush = (0xf4, 0x80, 0x7f)
const cream = (0xff, 0xdf, 0xae)

// The color at one place in the pictures before and after a change.
fn around_change(
  tab: test_tabs.BrowserTab,
  number: Int,
  place: (F64, F64),
) -> List<(Int, Int, Int)> {
  ["Before", "After"].map(
    side => color_in(tab, "canvas[aria-label='{side} change {number}']", place)
  )
}

test "a change to the edges is shown in close-up, and any other on the whole panel" {
  set_time_limit(120s)
  tab = open_tab(her_fix)
  expect changes(tab) == her_changes
  expect around_change(tab, 1, middle) == [blush, blush]
  expect around_change(tab, 2, middle) == [cream, cream]

  tab.visit(halo_and_bleed)
  expect changes(tab)
    == ["Set the line art to Multiply", "Trim the flats back to the middle of the lines"]
  expect around_change(tab, 1, middle) == [blush, blush]
  expect around_change(tab, 2, middle) == [blush, blush]

  // Solid white paper is plain to see on the whole panel.
  tab.visit("/?layers=lines.flats&order=known&picks=start.lines_on_white.fills_meet")
  expect changes(tab) == ["Set the line art to Multiply"]
  expect around_change(tab, 1, middle) == [(255, 255, 255), cream]
}

test "the close-up shows the fringe before its change, and not after" {
  set_time_limit(120s)
  beside_eye = (0.5855, 0.19)
  tab = open_tab(her_fix)
  expect around_change(tab, 1, beside_eye) == [sky, fur]
  tab.visit("/?layers=lines.flats.background&picks=start.complete.fringe.fills_meet")
  expect around_change(tab, 1, beside_eye) == [(255, 255, 255), fur]
}

test "each change is listed with its own reason and direction" {
  set_time_limit(120s)
  tab = open_tab(halo_and_bleed)
  expect tab.texts(css(".words p")) == [
    "Erasing the paper left pale pixels along each line. On Multiply they vanish, and you don’t have to touch the drawing.",
    "In Clip Studio Paint: Select the layer, and pick the mode from the menu above the list of layers.",
    "The color reaches past the outline. Ending it under the ink hides its edge.",
    "In Clip Studio Paint: Select the flats, and go around the outline with a hard eraser. Check that the line art isn’t the selected layer.",
  ]
}

test "line art that may be a scan is set to Multiply once it's over the flats" {
  set_time_limit(120s)
  tab = after_picking([lines_buried, clean], form: "/?layers=flats.lines&order=known")
  expect heading(tab) == "2 changes should fix it"
  expect changes(tab) == ["Move the line art to the top", "Set the line art to Multiply"]
  expect tab.texts(css(".changes h3 + p")) == [
    "Whatever is above the ink can paint over it, or get clipped to it.",
    "This is in case your line art is on white paper, which would now hide your colors. If it’s transparent, Multiply is harmless.",
  ]
  expect in_stack(tab, "Your stack", "li:last-child .tags > *")
    == ["Out of place", "Transparent", "Normal"]
  expect in_stack(tab, "Corrected stack", "li:first-child .tags > *")
    == ["Moved", "Transparent", "Multiply"]
  expect tally(tab) == "6 of 36"
  expect tab.count(css(".reminder, .doubts")) == 0
}

test "line art that she says is transparent is only moved" {
  set_time_limit(120s)
  tab = after_picking(
    [lines_buried, clean],
    form: "/?layers=flats.lines&order=known&told=lines_clear",
  )
  expect changes(tab) == ["Move the line art to the top"]
  expect in_stack(tab, "Corrected stack", "li:first-child .tags > *")
    == ["Moved", "Transparent", "Normal"]
}

const reminder = "Moving a layer can turn clipping on or off. Afterwards, check that the shadows are clipped to the flats, and that nothing else is clipped."

test "a move is followed by a reminder about clipping, which isn't one of the changes" {
  set_time_limit(120s)
  tab = after_picking(
    [lines_buried, clean, contained, darker],
    form: "/?layers=lines.shadows.flats",
  )
  expect heading(tab) == "2 changes should fix it"
  expect changes(tab) == ["Move the line art to the top", "Set the line art to Multiply"]
  expect tab.texts(css(".changes ol + .reminder")) == [reminder]
  expect tab.texts(css(".trail small"))
    == ["Your layers", "Whole panel", "Edges", "Where shadows land", "Shadow color"]
}

test "a move that lifts no paper over the flats isn't followed by Multiply" {
  set_time_limit(120s)
  tab = after_picking([scenery_only, unseen, on_white, clean, contained, darker])
  expect heading(tab) == "1 change should fix it"
  expect changes(tab) == ["Move the background to just under the flats"]
  expect tab.texts(css(".reminder")) == [reminder]
  expect doubts(tab) == [
    "Make sure that the flats are set to Normal.",
    "Make sure that your layers end up in the corrected stack’s order.",
    "If there’s any white on the line art’s layer, set it to Multiply.",
  ]
}

test "a change that didn't take is marked as asked for, on the page and in the copied text" {
  set_time_limit(120s)
  tab = in_round_two()
  pick_each(tab, [complete, fringe, contained, gaps])
  expect tally(tab) == "10 of 45"
  expect changes(tab) == ["Grow the flats until they run under the lines"]
  expect repeat_notices(tab) == [asked_before]
  tab.click("Copy the steps")
  expect tab.copied() == """
    1. Grow the flats until they run under the lines. On the flats, fill again with Refer Other Layers, and Area Scaling set to 2 or 3. {asked_before}

    If it still looks wrong:
    - If there’s any white on the line art’s layer, set it to Multiply.
    - Make sure that your layers end up in the corrected stack’s order.

    """

  tab.click(made_them)
  expect round_label(tab) == ["Round 3"] and tally(tab) == "20 of 20"
}

test "a change is only compared with the round just before it" {
  set_time_limit(120s)

  // She missed round 1's clipping, and skipped round 2's questions on the shadows.
  tab = open_tab("{her_fix}.changed.complete.fringe.unsure.unsure.fills_meet")
  expect changes(tab) == ["Set the line art to Multiply"]
  tab.click(made_them)
  pick_each(tab, [clean, spilling])
  expect changes(tab) == ["Clip the shadows to the flats"] and repeat_notices(tab) == []
}
