// Going from round to round, as she sees it on the page.
import test_tabs { BrowserTab, css, open_tab }
import ./page_helpers { after_picking, heading, her_picks, pick_each }

with test_tabs

const made_them = "I’ve made these changes"
const her_fix = "/?layers=lines.shadows.flats.background&picks=start.complete.fringe.spilling.darker.gaps.spilling"

const all_show = "Lines, colors and background all show"

fn tally(tab: BrowserTab) -> Text {
  tab.texts(css(".tally")).join("").words().list()[..3].join(" ")
}

// The spec's colorist, once she has grown her flats and clipped her shadows.
fn in_round_two() -> BrowserTab {
  tab = after_picking(her_picks)
  expect tally(tab) == "15 of 5,184"
  tab.click(made_them)
  tab
}

test "going on opens the next round, which a reload and the browser's Back both keep" {
  set_time_limit(120s)
  tab = in_round_two()
  expect heading(tab) == "Which looks most like your panel?"
  expect tab.count(css(".choice")) == 2 and tally(tab) == "45 of 45"
  expect not tab.is_visible(made_them)

  pick_each(tab, [all_show])
  tab.reload()
  expect heading(tab) == "Zoom in on a line. Which is closest?"
  tab.back()
  expect tally(tab) == "45 of 45"
  tab.back()
  expect heading(tab) == "2 changes should fix it" and tab.is_visible(made_them)
}

test "Back from a round's first question reopens the fix before it" {
  set_time_limit(120s)
  tab = open_tab("{her_fix}.changed.complete")
  tab.click("Back")
  expect tally(tab) == "45 of 45"
  tab.click("Back")
  expect heading(tab) == "2 changes should fix it" and tally(tab) == "15 of 5,184"
}

test "an edited address is followed up to its first step that wasn't on offer" {
  set_time_limit(120s)
  tab = open_tab("{her_fix}.clean.changed.complete")
  expect heading(tab) == "2 changes should fix it"
  tab.click(made_them)
  expect tally(tab) == "45 of 45"

  tab.visit("{her_fix}.changed.changed.complete")
  expect tally(tab) == "45 of 45"
  pick_each(tab, [all_show])
  expect tab.address().ends_with(".spilling.changed.complete")
}
