import ./helpers { stack_of, usual }
import ./stack { Settings }

// The directions for one change, in Clip Studio Paint, Procreate, Photoshop and Krita.
fn in_each_program(change: Change, edge: Edge = :tucked) -> List<Text> {
  before = stack_of(usual, settings: Settings { edge })
  step = Step { before, change, after: repair.changed(before, change) }
  Program.all.map(program => Text(directions(step, program)))
}

// No list of words can know every way to merge a layer, such as its shortcut. So each direction is
// here in full, and whoever rewords one has to check that it leaves the line art alone.
test "each program's directions name its own control for the change, and say nothing more" {
  expect Program.all.map(program => Text(program.title))
    == ["Clip Studio Paint", "Procreate", "Photoshop", "Krita"]
  expect in_each_program(:move(:lines, none)) == [
    "Drag it there in the list of layers.",
    "In Layers, hold the layer until it lifts, and drag it there.",
    "Drag it in the Layers panel. If it has a padlock, click that first.",
    "Drag it there in the list of layers.",
  ]

  expect in_each_program(:set_blend(:shadows, :multiply)) == [
    "Select the layer, and pick the mode from the menu above the list of layers.",
    "In Layers, tap the letter beside the layer’s checkbox, and pick the mode.",
    "Select the layer, and pick the mode from the menu above the list of layers.",
    "Select the layer, and pick the mode from the menu above the list of layers.",
  ]

  expect in_each_program(:clip(:shadows)) == [
    "Select the layer, and turn on Clip to Layer Below, at the top of the Layer palette.",
    "Select the layer, tap its thumbnail, and choose Clipping Mask.",
    "Select the layer, and choose Layer › Create Clipping Mask.",
    "Put it in one group with the flats, and click its α to turn on Inherit Alpha.",
  ]

  expect in_each_program(:tuck_fills, edge: :short) == [
    "On the flats, fill again with Refer Other Layers, and Area Scaling set to 2 or 3.",
    "Make the line art the Reference. ColorDrop on the flats, and slide right before you let go to raise the threshold.",
    "On the flats, pick a color with the Magic Wand, choose Select › Modify › Expand, and fill it again.",
    "On the flats, fill again with the Fill tool’s Reference on all layers, and Grow set to 2 or 3.",
  ]
}

test "the one direction that erases has her select the flats, and not the line art" {
  for text in in_each_program(:tuck_fills, edge: :over) {
    expect text
      == "Select the flats, and go around the outline with a hard eraser. Check that the line art isn’t the selected layer."
  }
}
