import test_tabs { css, open_tab }

with test_tabs

const her_fix = "/?layers=lines.shadows.flats.background&picks=start.complete.fringe.spilling.darker.gaps.spilling"

test "the directions follow the painting program, which is remembered" {
  set_time_limit(120s)
  tab = open_tab(her_fix)
  expect tab.texts(css(".directions"))[1]
    .starts_with("In Clip Studio Paint: Select the layer, and turn on Clip")
  tab.type("Your painting program", "Procreate")
  tab.reload()
  expect tab.texts(css(".directions"))[1]
    == "In Procreate: Select the layer, tap its thumbnail, and choose Clipping Mask."
}

test "the steps are copied as they're listed" {
  set_time_limit(120s)
  tab = open_tab(her_fix)
  tab.type("Your painting program", "Photoshop")
  tab.click("Copy the steps")
  expect tab.is_visible("Copied.")
  expect tab.copied() == """
    1. Grow the flats until they run under the lines. On the flats, pick a color with the Magic Wand, choose Select › Modify › Expand, and fill it again.
    2. Clip the shadows to the flats. Select the layer, and choose Layer › Create Clipping Mask.

    """
}
