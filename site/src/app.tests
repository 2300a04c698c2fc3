// The top bar, and what holds of every screen.
import test_tabs { css, open_tab }
import ./captions { clean, complete, contained, fills_meet }
import ./page_helpers {
  after_picking, form_in, heading, her_fix, her_picks, made_them, pick_each, round_label,
  skip_questions, tally, usual_form,
}

with test_tabs

test "each screen fits a phone, and a new one starts at its top" {
  set_time_limit(120s)
  tab = open_tab("/")
  tab.resize(360, 560)
  expect not tab.overflows_horizontally(css("html"))
  tab.click("Show me the pictures")
  for pick in her_picks {
    expect not tab.overflows_horizontally(css("html"))
    expect tab.bounding_box(css(".top-bar")).y >= 0.0
    tab.focus("I can’t tell")
    pick_each(tab, [pick])
  }

  expect not tab.overflows_horizontally(css("html"))
  expect tab.bounding_box(css(".top-bar")).y >= 0.0

  tab.focus(made_them)
  tab.click(made_them)
  expect tab.is_visible("Round 2")
  expect not tab.overflows_horizontally(css("html"))
  expect tab.bounding_box(css(".top-bar")).y >= 0.0
}

test "clicking about at random breaks nothing" {
  set_time_limit(180s)
  open_tab("/?layers=lines.shadows.flats&picks=start.on_white.fringe").run_random_steps(30)
  open_tab("/?layers=lines.flats&picks=start.on_white.fringe.gaps.changed.on_white")
    .run_random_steps(30)
}

test "with every layer and no answers at all, everything is left in doubt" {
  set_time_limit(120s)
  tab = open_tab("/")
  tab.click(css("label", text: "Highlights"))
  tab.click("Show me the pictures")
  skip_questions(tab, 7)

  // There are 6 mixes for each of four layers, and 5 × 4 × 3 × 2 orders.
  expect tally(tab) == "155,520 of 155,520"

  // That's the order, and each dial but the paper.
  expect tab.count(css(".doubts li")) == 8
}

test "with the order unticked, each screen after the form is the same however the rows lie" {
  set_time_limit(120s)
  usual = open_tab("{usual_form}&picks=start")
  shuffled = open_tab("/?layers=background.flats.lines.shadows&picks=start")
  for pick in her_picks {
    expect shuffled.texts(css("main")) == usual.texts(css("main"))
    pick_each(usual, [pick])
    pick_each(shuffled, [pick])
  }

  expect shuffled.texts(css("main")) == usual.texts(css("main"))
  shuffled.visit("/?layers=background.flats.lines.shadows&order=known&picks=start")
  expect shuffled.has_text(css(".trail"), "Background, Flats, Line art, Shadows")
}

test "whatever her color, each screen's words and the copied steps are the same" {
  set_time_limit(120s)
  words = css("hgroup, .choices, .trail, .concluding")
  plain = after_picking([])
  colored = after_picking([], form: form_in(each("000000", "ee7330", "ffffff")))
  for pick in her_picks {
    expect colored.texts(words) == plain.texts(words)
    for tab in [plain, colored] { pick_each(tab, [pick]) }
  }

  expect colored.texts(words) == plain.texts(words)
  plain.click("Copy the steps")
  steps = plain.copied()
  colored.click("Copy the steps")
  expect colored.copied() == steps and colored.is_visible("Copied.")
  for tab in [plain, colored] { tab.click(made_them) }
  expect colored.texts(words) == plain.texts(words)
}

test "the same kind of screen in another round is a new screen, whose heading has the focus" {
  set_time_limit(120s)
  tab = open_tab("{her_fix}.changed")
  tab.click("Change: Whole panel: {complete}")
  expect tab.count(css(".choice")) == 7 and tab.is_focused(css("h1"))

  tab.visit("{her_fix}.changed.complete.fringe.contained.fills_meet")
  tab.click("You made 2 changes")
  expect heading(tab) == "2 changes should fix it" and tab.is_focused(css("h1"))
}

test "each later screen shows its round, and its questions are about her file as it is now" {
  set_time_limit(120s)
  as_it_is = "Look at your file as it is now."
  tab = after_picking([])
  for pick in her_picks {
    expect round_label(tab) == [] and not tab.is_visible(as_it_is)
    pick_each(tab, [pick])
  }

  expect round_label(tab) == []
  tab.click(made_them)
  for pick in [complete, clean, contained, fills_meet] {
    expect round_label(tab) == ["Round 2"] and tab.is_visible(as_it_is)
    pick_each(tab, [pick])
  }

  expect round_label(tab) == ["Round 2"]
}
