// Getting around: the address, Back, a reload and Start over.
import test_tabs { css, open_tab }
import ./captions { complete, on_white }
import ./page_helpers {
  after_picking, after_picture, brown_fur, changes, color_in, form_in, heading, her_fix, her_picks,
  in_round_two, made_them, pick_each, picture_of, round_label, shaded_fur, shaded_side, tally,
  usual_form,
}

with test_tabs

test "Back, the browser's Back and a reload all keep the earlier answers" {
  set_time_limit(120s)
  tab = after_picking(her_picks[..3])
  tab.reload()
  expect tab.texts(css(".answer")) == her_picks[..3]
  tab.back()
  expect tab.texts(css(".answer")) == her_picks[..2]
  tab.click("Back")
  expect tab.texts(css(".answer")) == her_picks[..1]
  tab.click("Back")
  tab.click("Back")
  expect tab.is_visible("First, tell us about your layers")
}

test "going on opens the next round, which a reload and the browser's Back both keep" {
  set_time_limit(120s)
  tab = in_round_two()
  expect heading(tab) == "Which looks most like your panel?"
  expect tab.count(css(".choice")) == 2 and tally(tab) == "45 of 45"
  expect not tab.is_visible(made_them)

  pick_each(tab, [complete])
  tab.reload()
  expect heading(tab) == "Zoom in on a line. Which is closest?"
  tab.back()
  expect tally(tab) == "45 of 45"
  tab.back()
  expect heading(tab) == "2 changes should fix it" and tab.is_visible(made_them)
}

test "Back from a round's first question reopens the fix before it" {
  set_time_limit(120s)
  tab = open_tab("{her_fix}.changed.complete")
  tab.click("Back")
  expect tally(tab) == "45 of 45"
  tab.click("Back")
  expect heading(tab) == "2 changes should fix it" and tally(tab) == "15 of 5,184"
}

test "a pick in the address that was never on offer doesn't block the next one" {
  set_time_limit(120s)
  tab = open_tab("{usual_form}&picks=start.complete.gaps")
  pick_each(tab, [her_picks[1]])
  expect tab.texts(css(".answer")) == her_picks[..2]
}

test "an edited address is followed up to its first step that wasn't on offer" {
  set_time_limit(120s)
  tab = open_tab("{her_fix}.clean.changed.complete")
  expect heading(tab) == "2 changes should fix it"
  tab.click(made_them)
  expect tally(tab) == "45 of 45"

  tab.visit("{her_fix}.changed.changed.complete")
  expect tally(tab) == "45 of 45"
  pick_each(tab, [complete])
  expect tab.address().ends_with(".spilling.changed.complete")
}

test "Start over in round 2 forgets her color, and the browser's Back returns to it" {
  set_time_limit(120s)
  tab = after_picking(her_picks, form: form_in("a07850"))
  tab.click(made_them)
  tab.click("Start over")
  expect tab.texts(css(".layer-name b")) == ["Line art", "Shadows", "Flats", "Background"]
  expect tab.value("Paint color") == "#b39ddb"

  tab.back()
  expect round_label(tab) == ["Round 2"] and tally(tab) == "45 of 45"
  expect color_in(tab, picture_of(complete), shaded_side) == brown_fur
}

test "an address with no color, or one that can't be read, gives the same fix in lavender" {
  set_time_limit(120s)
  tab = after_picking(her_picks, form: form_in("a07850"))
  fix = tab.texts(css("main"))
  tab.visit(
    each(
      "{usual_form}&order=unsure&told=&picks=start.complete.fringe.spilling.darker.gaps.spilling",
      tab.address().replace("a07850", "mud"),
    )
  )
  expect tab.texts(css("main")) == fix
  expect color_in(tab, after_picture, shaded_side) == shaded_fur
}

test "an address names the highlights' settings, and the last word on each counts" {
  set_time_limit(120s)
  tab = open_tab(
    "/?layers=lines.highlights.flats&order=known&told=light_normal.light_multiply.light_unclipped.fills_short"
  )
  expect tab.value("Highlights: Blend mode") == "light_multiply"
  expect tab.value("Highlights: Clipping") == "light_unclipped"
  tab.click("Show me the pictures")
  expect tally(tab) == "12 of 12"
  pick_each(tab, [on_white])
  expect tally(tab) == "10 of 12"
  expect changes(tab) == [
    "Grow the flats until they run under the lines",
    "Clip the highlights to the flats",
    "Set the highlights to Screen",
  ]
}
