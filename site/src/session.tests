// Going from round to round, as she sees it on the page.
import test_tabs { BrowserTab, css, open_tab }
import ./page_helpers {
  after_picking, beside_ear, color_in, heading, her_picks, pick_each, shaded_sky, sky,
}

with test_tabs

const made_them = "I’ve made these changes"
const her_fix = "/?layers=lines.shadows.flats.background&picks=start.complete.fringe.spilling.darker.gaps.spilling"

const all_show = "Lines, colors and background all show"
const clean = "The color meets the line cleanly"
const fringe = "A pale fringe runs along the line"
const contained = "They stay on the character"
const fills_meet = "The colors meet, with no gaps"

fn tally(tab: BrowserTab) -> Text {
  tab.texts(css(".tally")).join("").words().list()[..3].join(" ")
}

// The spec's colorist, once she has grown her flats and clipped her shadows.
fn in_round_two() -> BrowserTab {
  tab = after_picking(her_picks)
  expect tally(tab) == "15 of 5,184"
  tab.click(made_them)
  tab
}

test "going on opens the next round, which a reload and the browser's Back both keep" {
  set_time_limit(120s)
  tab = in_round_two()
  expect heading(tab) == "Which looks most like your panel?"
  expect tab.count(css(".choice")) == 2 and tally(tab) == "45 of 45"
  expect not tab.is_visible(made_them)

  pick_each(tab, [all_show])
  tab.reload()
  expect heading(tab) == "Zoom in on a line. Which is closest?"
  tab.back()
  expect tally(tab) == "45 of 45"
  tab.back()
  expect heading(tab) == "2 changes should fix it" and tab.is_visible(made_them)
}

test "Back from a round's first question reopens the fix before it" {
  set_time_limit(120s)
  tab = open_tab("{her_fix}.changed.complete")
  tab.click("Back")
  expect tally(tab) == "45 of 45"
  tab.click("Back")
  expect heading(tab) == "2 changes should fix it" and tally(tab) == "15 of 5,184"
}

test "an edited address is followed up to its first step that wasn't on offer" {
  set_time_limit(120s)
  tab = open_tab("{her_fix}.clean.changed.complete")
  expect heading(tab) == "2 changes should fix it"
  tab.click(made_them)
  expect tally(tab) == "45 of 45"

  tab.visit("{her_fix}.changed.changed.complete")
  expect tally(tab) == "45 of 45"
  pick_each(tab, [all_show])
  expect tab.address().ends_with(".spilling.changed.complete")
}

// What each row of the trail says, after the first, which has her layers.
fn trail(tab: BrowserTab) -> List<Text> { tab.texts(css(".trail :is(.answer, .made)")) }

test "the trail keeps each round's answers and pictures, and its row reopens the fix between them" {
  set_time_limit(120s)
  second: List<Text> = [all_show, clean, contained, fills_meet]
  tab = in_round_two()
  pick_each(tab, second)
  for _ in 0..2 {
    expect trail(tab) == her_picks + ["You made 2 changes"] + second
    expect tab.count(css(".trail li")) == 12
    expect color_in(tab, ".trail li:nth-child(4) canvas", beside_ear) == shaded_sky
    expect color_in(tab, ".trail li:nth-child(11) canvas", beside_ear) == sky
    tab.reload()
  }

  tab.click("You made 2 changes")
  expect heading(tab) == "2 changes should fix it" and tally(tab) == "15 of 5,184"
  expect trail(tab) == her_picks
}

test "reopening an answer of any round forgets all that came after it" {
  set_time_limit(120s)
  tab = open_tab("{her_fix}.changed.complete.fringe.contained.fills_meet.changed")
  expect trail(tab)
    == her_picks
      + ["You made 2 changes", all_show, fringe, contained, fills_meet, "You made 1 change"]
  tab.click("Change: Where shadows land: {contained}")
  expect trail(tab) == her_picks + ["You made 2 changes", all_show, fringe]
  tab.click(css(".trail li:nth-child(3) button"))
  expect trail(tab) == her_picks[..1]
  expect heading(tab) == "Zoom in on a line. Which is closest?"
}

test "the same kind of screen in another round is a new screen, whose heading has the focus" {
  set_time_limit(120s)
  tab = open_tab("{her_fix}.changed")
  tab.click("Change: Whole panel: {all_show}")
  expect tab.count(css(".choice")) == 7 and tab.is_focused(css("h1"))

  tab.visit("{her_fix}.changed.complete.fringe.contained.fills_meet")
  tab.click("You made 2 changes")
  expect heading(tab) == "2 changes should fix it" and tab.is_focused(css("h1"))
}
