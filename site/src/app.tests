import test_tabs { css, open_tab }

test "the page paints the panel" with test_tabs {
  tab = open_tab("/")
  sky = tab.color_at(css("canvas[aria-label=Correct]"), 2.0, 2.0)
  expect (sky.r, sky.g, sky.b) == (0xbf, 0xe4, 0xf2)
}
