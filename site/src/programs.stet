// Where each change is made in the common painting programs.
import ./repair { Change, Step }
import ./stack { Edge }

pub table Program | title: Str {
  clip_studio     | "Clip Studio Paint"
  procreate       | "Procreate"
  photoshop       | "Photoshop"
  krita           | "Krita"
}

pub fn directions(step: Step, program: Program) -> Str {
  directions_for(step.change, step.before.settings.edge, program)
}

table directions_for(change: Change, edge: Edge, program: Program) -> Str {
  :move(_, _)      | _      | :procreate   => "In Layers, hold the layer until it lifts, and drag it there."
  :move(_, _)      | _      | :photoshop   => "Drag it in the Layers panel. If it has a padlock, click that first."
  :move(_, _)      | _      | _            => "Drag it there in the list of layers."
  :set_blend(_, _) | _      | :procreate   => "In Layers, tap the letter beside the layer’s checkbox, and pick the mode."
  :set_blend(_, _) | _      | _            => "Select the layer, and pick the mode from the menu above the list of layers."
  :clip(_)         | _      | :clip_studio => "Select the layer, and turn on Clip to Layer Below, at the top of the Layer palette."
  :clip(_)         | _      | :procreate   => "Select the layer, tap its thumbnail, and choose Clipping Mask."
  :clip(_)         | _      | :photoshop   => "Select the layer, and choose Layer › Create Clipping Mask."
  :clip(_)         | _      | :krita       => "Put it in one group with the flats, and click its α to turn on Inherit Alpha."
  :tuck_fills      | :short | :clip_studio => "On the flats, fill again with Refer Other Layers, and Area Scaling set to 2 or 3."
  :tuck_fills      | :short | :procreate   => "Make the line art the Reference. ColorDrop on the flats, and slide right before you let go to raise the threshold."
  :tuck_fills      | :short | :photoshop   => "On the flats, pick a color with the Magic Wand, choose Select › Modify › Expand, and fill it again."
  :tuck_fills      | :short | :krita       => "On the flats, fill again with the Fill tool’s Reference on all layers, and Grow set to 2 or 3."
  :tuck_fills      | _      | _            => "Select the flats, and go around the outline with a hard eraser. Check that the line art isn’t the selected layer."
}
