import ./helpers { order_from, stack_of }
import ./repair { repair }
import ./stack { Effect, Settings, Stack }

test "each kind of change has its own instruction and reason" {
  settings = Settings {
    paper: :white,
    edge: :over,
    flat_blend: :multiply,
    shadows: Effect { blend: :screen },
    highlights: Effect { blend: :multiply, is_clipped: false },
  }

  steps =
    repair(stack_of([:background, :highlights, :shadows, :flats, :lines], settings: settings)).steps
  expect steps.map(instruction) == [
    "Move the line art to the top",
    "Move the background to just under the flats",
    "Set the line art to Multiply",
    "Set the flats to Normal",
    "Trim the flats back to the middle of the lines",
    "Set the shadows to Multiply",
    "Clip the highlights to the flats",
    "Set the highlights to Screen",
  ]

  openings = [
    "Whatever is above the ink",
    "The background is solid",
    "The white of the paper",
    "On Multiply, the flats",
    "The color reaches past",
    "Screen can only",
    "Without clipping",
    "Multiply can only",
  ]
  for i, step in steps { expect reason(step).starts_with(openings[i]) }
}

test "no instruction or direction speaks of merging or deleting" (
  roles: List<Role>,
  settings: Settings,
  program: Program,
) {
  words = as_text(repair(Stack { order: order_from(roles), settings }).steps, program).lower_ascii()
  for harm in ["merge", "flatten", "delete"] { expect not words.contains(harm) }
}

test "a doubt names its layer and the setting that it should have" {
  expect thing_to_check(:setting(:light_clipped)) == "Make sure that the highlights are clipped."
  expect thing_to_check(:setting(:shadows_multiply))
    == "Make sure that the shadows are set to Multiply."
}
