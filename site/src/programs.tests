import ./helpers { stack_of, usual }
import ./stack { Settings }

// The directions for one change, in Clip Studio Paint, Procreate, Photoshop and Krita.
fn in_each_program(change: Change, edge: Edge = :tucked) -> List<Text> {
  before = stack_of(usual, settings: Settings { edge })
  step = Step { before, change, after: repair.changed(before, change) }
  Program.all.map(program => Text(directions(step, program)))
}

fn expect_naming(texts: [Text], names: [Str]) {
  expect texts.size == names.size
  for i, text in texts { expect text.contains(names[i]) }
}

test "each program's directions name its own control for the change" {
  expect Program.all.map(program => Text(program.title))
    == ["Clip Studio Paint", "Procreate", "Photoshop", "Krita"]
  expect_naming(in_each_program(:move(:lines, none)), ["Drag", "hold the layer", "padlock", "Drag"])
  expect_naming(in_each_program(:set_blend(:shadows, :multiply)), [
    "mode from the menu", "tap the letter", "mode from the menu", "mode from the menu",
  ])
  expect_naming(in_each_program(:clip(:shadows)), [
    "Clip to Layer Below",
    "choose Clipping Mask",
    "Create Clipping Mask",
    "Inherit Alpha",
  ])
  expect_naming(in_each_program(:tuck_fills, edge: :short), [
    "Area Scaling", "ColorDrop", "Modify › Expand", "Grow set to",
  ])
}

test "the one direction that erases has her select the flats, and not the line art" {
  for text in in_each_program(:tuck_fills, edge: :over) {
    expect text
      == "Select the flats, and go around the outline with a hard eraser. Check that the line art isn’t the selected layer."
  }
}
