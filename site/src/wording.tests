import ./dial { Setting }
import ./helpers { stack_of }
import ./stack { Settings }

// The caption under the picture of a stack that has these mistakes.
fn caption_for(
  topic: Topic,
  mistakes: [Setting] = [],
  roles: [Role] = Role.all,
  hidden: Role? = none,
) -> Text {
  var settings = Settings {}
  for mistake in mistakes { settings = mistake.applied_to(settings) }
  (check, stack) = (Check { topic, hidden }, stack_of(roles, settings: settings))
  caption(check, Choice { sign: check.sign_of(stack), stack })
}

test "a caption of the whole panel says what covers what" {
  expect caption_for(:whole) == "Lines, colors and background all show"
  expect caption_for(:whole, roles: [:lines, :flats]) == "Lines and colors show, on plain white"
  expect caption_for(:whole, roles: [:flats, :lines]) == "The lines are thin or gone"
  expect caption_for(:whole, mistakes: [:flats_multiply])
    == "The background shows through the colors"
  expect caption_for(:whole, mistakes: [:lines_on_white]) == "Lines on white, with no flat colors"
  expect caption_for(:whole, roles: [:lines, :background, :flats])
    == "Lines on the background, with no flat colors"
  expect caption_for(:whole, roles: [:background, :lines, :flats]) == "The character is gone"
  expect caption_for(:whole, mistakes: [:lines_on_white], roles: [:flats, :lines, :background])
    == "The lines are thin or gone"
  expect caption_for(:whole, mistakes: [:lines_on_white, :fills_short], roles: [
    :flats, :lines, :background,
  ]) == "My background has gone missing"
}

test "a layer that she was asked to hide isn't called missing" {
  expect caption_for(:whole, hidden: :background) == "Lines and colors show, on plain white"
  expect caption_for(:whole, hidden: :lines) == "The colors are solid"
}

test "a caption of the edges says where the color ends" {
  expect caption_for(:edges) == "The color meets the line cleanly"
  expect caption_for(:edges, mistakes: [:fills_short]) == "A pale fringe runs along the line"
  expect caption_for(:edges, mistakes: [:lines_cut_out]) == "A pale fringe runs along the line"
  expect caption_for(:edges, mistakes: [:fills_over]) == "The color runs past the line"
  expect caption_for(:edges, mistakes: [:fills_over, :lines_cut_out])
    == "A pale fringe, and color past the line"
  expect caption_for(:edges, mistakes: [:lines_on_white]) == "I can’t see my flat colors"

  expect caption_for(:seams, hidden: :lines) == "The colors meet, with no gaps"
  expect caption_for(:seams, mistakes: [:fills_short], hidden: :lines)
    == "There are gaps between the colors"
  expect caption_for(:seams, roles: [:lines, :background, :flats], hidden: :lines)
    == "I can’t see my flat colors"
}

test "a caption of shadows or highlights says where they land" {
  for (topic, role, unclipped) in [
    (Topic.shadow_reach, Role.shadows, Setting.shadows_unclipped),
    (Topic.light_reach, Role.highlights, Setting.light_unclipped),
  ] {
    expect caption_for(topic) == "They stay on the character"
    expect caption_for(topic, mistakes: [unclipped]) == "They spill past the character"
    expect caption_for(topic, roles: [:lines, :flats, role, :background])
      == "They’re only around the character"
    expect caption_for(topic, roles: [:lines, :flats, :background, role])
      == "They hardly show, or not at all"
  }
}

test "a caption of shadows or highlights says what their blend mode does" {
  for (topic, multiply, normal, screen) in [
    (Topic.shadow_tone, Setting.shadows_multiply, Setting.shadows_normal, Setting.shadows_screen),
    (Topic.light_tone, Setting.light_multiply, Setting.light_normal, Setting.light_screen),
  ] {
    expect caption_for(topic, mistakes: [multiply]) == "They darken it, and it shows through"
    expect caption_for(topic, mistakes: [normal]) == "They cover it with one flat color"
    expect caption_for(topic, mistakes: [screen]) == "They lighten it, and it shows through"
    expect caption_for(topic, mistakes: [:lines_on_white])
      == "There’s no color under them to judge by"
  }
}

test "a question's words say what to look at" {
  expect Topic.all.map(topic => "{title_of(Check { topic })}: {prompt(topic)}") == [
    "Whole panel: Which looks most like your panel?",
    "Edges: Zoom in on a line. Which is closest?",
    "Fills: What’s left where the lines were?",
    "Where shadows land: Where do your shadows land?",
    "Shadow color: What do your shadows do to the color?",
    "Where highlights land: Where do your highlights land?",
    "Highlight color: What do your highlights do to the color?",
  ]

  for topic in Topic.all {
    expect hint(topic).starts_with(match topic {
      :whole => "Go by the big things"
      :edges => "Look only at the place where the color meets the ink"
      :seams => "Zoom in, and look at the places that the ink was covering"
      :shadow_reach | :light_reach => "Look only at where they fall"
      :shadow_tone | :light_tone => "Look only at their color"
    })
  }
}

test "no two rows of the trail have the same title" {
  checks = question.checks_for(helpers.order_of(Role.all))
  expect Set.of(checks.map(title_of)).size == checks.size
}
