import ./dial { Setting }
import ./helpers { order_from, stack_of }
import ./repair { Change, changed, repair }
import ./stack { Effect, Settings, Stack }

test headline {
  1, :no_changes   => "We found nothing to change"
  1, :changes(1)   => "1 change should fix it"
  1, :changes(2)   => "2 changes should fix it"
  2, :no_changes   => "That should have fixed it"
  2, :changes(1)   => "1 more change should fix it"
  3, :changes(2)   => "2 more changes should fix it"
  1, :inconclusive => "We couldn’t narrow it down"
  2, :inconclusive => "We couldn’t narrow it down"
}

test "each kind of change has its own instruction and reason" {
  settings = Settings {
    paper: :white,
    edge: :over,
    flat_blend: :multiply,
    shadows: Effect { blend: :screen },
    highlights: Effect { blend: :multiply, is_clipped: false },
  }

  steps =
    repair(stack_of([:background, :highlights, :shadows, :flats, :lines], settings: settings)).steps
  expect steps.map(instruction) == [
    "Move the line art to the top",
    "Move the background to just under the flats",
    "Set the line art to Multiply",
    "Set the flats to Normal",
    "Trim the flats back to the middle of the lines",
    "Set the shadows to Multiply",
    "Clip the highlights to the flats",
    "Set the highlights to Screen",
  ]

  openings = [
    "Whatever is above the ink",
    "The background is solid",
    "The white of the paper",
    "On Multiply, the flats",
    "The color reaches past",
    "Screen can only",
    "Without clipping",
    "Multiply can only",
  ]
  for i, step in steps { expect reason(step).starts_with(openings[i]) }
}

test "no instruction or direction speaks of merging or deleting" (
  roles: List<Role>,
  settings: Settings,
  doubts: List<Doubt>,
  program: Program,
) {
  verdict = Verdict { repair: repair(Stack { order: order_from(roles), settings }), doubts }
  words = as_text(verdict, program).lower_ascii()
  for harm in ["merge", "flatten", "delete"] { expect not words.contains(harm) }
}

test "a doubt names its layer and the setting that it should have" {
  expect thing_to_check(:setting(:light_clipped)) == "Make sure that the highlights are clipped."
  expect thing_to_check(:setting(:shadows_multiply))
    == "Make sure that the shadows are set to Multiply."
}

test "the other instructions and reasons fit their faults too" {
  settings = Settings {
    paper: :halo,
    edge: :short,
    shadows: Effect { blend: :normal, is_clipped: false },
    highlights: Effect { blend: :normal },
  }

  steps = repair(stack_of([:lines, :flats, :shadows, :highlights], settings: settings)).steps
    + repair(stack_of([:flats, :lines, :shadows])).steps
  expect steps.map(step => "{instruction(step)}: {reason(step).words().list()[..4].join(" ")}") == [
    "Move the highlights to just under the line art: There they light up",
    "Move the shadows to just under the highlights: Shadows have to be",
    "Set the line art to Multiply: Erasing the paper left",
    "Grow the flats until they run under the lines: The bucket stops at",
    "Clip the shadows to the flats: Without clipping, every stroke",
    "Set the shadows to Multiply: On Normal, the shadow’s",
    "Set the highlights to Screen: On Normal, the highlight’s",
    "Move the flats to just under the shadows: The flats are the",
  ]
}

test "each doubt that can be listed has its own words" {
  settings: List<Setting> = [
    :lines_multiply, :light_screen, :shadows_clipped, :fills_tucked, :flats_normal,
  ]
  expect settings.map(setting => thing_to_check(:setting(setting))) == [
    "If there’s any white on the line art’s layer, set it to Multiply.",
    "Make sure that the highlights are set to Screen.",
    "Make sure that the shadows are clipped.",
    "Make sure that the flats end under the lines.",
    "Make sure that the flats are set to Normal.",
  ]
}

// Every change, made to a stack with each fault that its words depend on.
fn every_step() -> List<Step> {
  var changes: List<Change> = [:tuck_fills]
  for role in Role.all {
    changes += [Change.clip(role), Change.move(role, none)]
    changes += Role.all.map(above => Change.move(role, above))
    changes += Blend.all.map(blend => Change.set_blend(role, blend))
  }

  Setting.all.flat_map(setting => {
    before = stack_of(Role.all, settings: setting.applied_to(Settings {}))
    changes.map(change => Step { before, change, after: changed(before, change) })
  })
}

fn has_any(text: Str, words: [Str]) -> Bool { words.any(word => text.lower_ascii().contains(word)) }

const ways_to_lose_a_layer: List<Str> = [
  "merg", "flatten", "delet", "remov", "combin", "discard", "trash", "pinch",
]

const ways_to_repaint: List<Str> = [
  "eras", "fill", "colordrop", "wand", "brush", "paint", "clear", "cut", "trim", "grow",
]

// She acts on the words, and no claim covers those.
test "no step has her repaint anything but the flats, or names the line art as the layer to work on" {
  for step in every_step() {
    expect not has_any(instruction(step), ways_to_lose_a_layer)
    expect not has_any(reason(step), ways_to_lose_a_layer)
    if has_any(instruction(step), ways_to_repaint) {
      expect instruction(step).words().list()[1..3] == ["the", "flats"]
    }

    for program in Program.all {
      text = directions(step, program)
      expect not has_any(text, ways_to_lose_a_layer)
      if has_any(text, ways_to_repaint) {
        expect step.change == :tuck_fills
        expect has_any(text, ["on the flats", "select the flats"])
      }

      // These two are safe: a reference layer is only read, and the other is a warning.
      rest = text
        .replace("Make the line art the Reference.", "")
        .replace("Check that the line art isn’t the selected layer.", "")
      expect not has_any(rest, ["line art", "lines", "the ink"])
    }
  }
}

// No list of words can know every way to merge a layer, such as its shortcut. So each reason is
// here in full, and whoever adds or rewords one has to check that it leaves the line art alone.
test "these are all the reasons, and they say nothing more" {
  expect Set.of(every_step().map(step => Text(reason(step)))) == Set<Text>.of([
    "Whatever is above the ink can paint over it, or get clipped to it.",
    "There they light up the colors and the shadows, and leave the ink dark.",
    "Shadows have to be above the flats to darken them, and below the ink to leave it alone.",
    "The flats are the base. Shading and ink go above them, and the background goes below.",
    "The background is solid, so it hides every layer that’s under it.",
    "This is in case your line art is on white paper, which would now hide your colors. If it’s transparent, Multiply is harmless.",
    "Erasing the paper left pale pixels along each line. On Multiply they vanish, and you don’t have to touch the drawing.",
    "The white of the paper is solid paint, which hides what’s under it. On Multiply, white turns clear and the ink stays.",
    "On Multiply, the flats let whatever is behind them show through and muddy them.",
    "Screen can only lighten, so the shadows come out as a glow. Multiply darkens.",
    "On Normal, the shadow’s own color covers the flats. Multiply darkens each color instead.",
    "Multiply can only darken, so the highlights come out as stains. Screen lightens.",
    "On Normal, the highlight’s own color covers the flats. Screen lightens each color instead.",
    "Without clipping, every stroke that strays off the character shows. With it, the paint only shows where the flats are.",
    "The bucket stops at a line’s soft edge, and leaves a pale strip unpainted. Two or three more pixels close it.",
    "The color reaches past the outline. Ending it under the ink hides its edge.",
  ])
}

test "the reminder follows a move, and names the clipped layers that she has" {
  expect clipping_reminder(repair(stack_of([:shadows, :lines, :flats])))
    == "Moving a layer can turn clipping on or off. Afterwards, check that the shadows are clipped to the flats, and that nothing else is clipped."
  expect clipping_reminder(repair(stack_of([:background, :lines, :highlights, :flats])))
    == "Moving a layer can turn clipping on or off. Afterwards, check that the highlights are clipped to the flats, and that nothing else is clipped."
  expect clipping_reminder(repair(stack_of([:lines, :shadows, :highlights, :flats])))
    == "Moving a layer can turn clipping on or off. Afterwards, check that the highlights and shadows are clipped to the flats, and that nothing else is clipped."
  expect clipping_reminder(repair(stack_of([:background, :flats, :lines]))) is none
  expect clipping_reminder(repair(stack_of(Role.all, settings: Settings { edge: :short }))) is none
}

test "the copied text has the steps, then the reminder, and then the doubts" {
  verdict = Verdict { repair: repair(stack_of([:shadows, :lines, :flats])), doubts: [:order] }
  expect as_text(verdict, :krita) == """
    1. Move the line art to the top. Drag it there in the list of layers.
    Moving a layer can turn clipping on or off. Afterwards, check that the shadows are clipped to the flats, and that nothing else is clipped.

    If it still looks wrong:
    - Make sure that your layers end up in the corrected stack’s order.

    """
}

test "only a change with the same words as last time's is said not to have taken" {
  grow = repair(stack_of([:lines, :flats], settings: Settings { edge: :short })).steps
  trim = repair(stack_of([:lines, :flats], settings: Settings { edge: :over })).steps
  move_and_trim =
    repair(stack_of([:flats, :lines], settings: Settings { edge: :over, paper: :halo }))
  expect repeat_notice(trim[0], grow) is none
  expect as_text(Verdict { repair: move_and_trim, doubts: [] }, :krita, last_time: trim) == """
    1. Move the line art to the top. Drag it there in the list of layers.
    2. Set the line art to Multiply. Select the layer, and pick the mode from the menu above the list of layers.
    3. Trim the flats back to the middle of the lines. Select the flats, and go around the outline with a hard eraser. Check that the line art isn’t the selected layer. We asked for this last time, and it may not have taken. Check that the right layer is selected.

    """
}
