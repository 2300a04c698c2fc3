// What can be seen in a picture. A sign is read from the picture's colors alone, and never from
// its settings, so two pictures with different signs have to look different.
import ./color { Color, white }
import ./order { Role }
import ./sample { Shot }
import ./spot { Picture, Spot, lavender, light, unshaded_spots_ignore_the_shade }

// The layers that are brushed over the flats, each with the paint that its signs are read in.
pub table Brush | role: Role  | paint: Color {
  shade         | :shadows    | lavender
  light         | :highlights | light
}

type Subject = whole | edges | seams | reach(Brush) | tone(Brush)

// What a question asks someone to look at.
pub table Topic | subject: Subject | shot: Shot {
  whole         | :whole           | :wide
  edges         | :edges           | :close_up
  seams         | :seams           | :close_up
  shadow_reach  | :reach(:shade)   | :wide
  shadow_tone   | :tone(:shade)    | :wide
  light_reach   | :reach(:light)   | :wide
  light_tone    | :tone(:light)    | :wide
}

// The brushwork that the topic is about, if any.
pub fn Topic.brush(self) -> Brush? {
  match @subject {
    :reach(brush) | :tone(brush) => brush
    :whole | :edges | :seams => none
  }
}

// Choices are offered in this order.
pub type Sign =
  | complete
  | on_white
  | lines_buried
  | see_through
  | lines_on_white
  | lines_on_scenery
  | scenery_only
  | clean
  | fringe
  | bleed
  | fringe_and_bleed
  | fills_meet
  | gaps
  | contained
  | spilling
  | behind
  | darker
  | opaque
  | lighter
  | unseen

// These are the spots that signs are read from. Comparing two that differ on just one layer shows
// whether that layer can be seen.
const sky = Spot {}
const hill = Spot { scenery: :hill }
const fur = Spot { hue: :fur }
const fur_on_hill = Spot { hue: :fur, scenery: :hill }
const scarf = Spot { hue: :scarf }
const line = Spot { hue: :fur, ink: 255, is_by_line: true }
const inside_line = Spot { hue: :fur, is_by_line: true }
const outside_line = Spot { hue: :scarf, is_outside: true, is_by_line: true }
const past_line = Spot { hue: :scarf, is_outside: true }

fn Brush.on(self, spot: Spot) -> Spot {
  Spot { ..spot, is_shaded: self == :shade, is_lit: self == :light }
}

fn Brush.probes(self) -> List<Spot> {
  [sky, hill, fur, scarf, @on(sky), @on(hill), @on(fur), @on(scarf)]
}

// The spots that the topic's signs depend on.
pub fn Topic.probes(self) -> List<Spot> {
  match @subject {
    :whole => [sky, fur, fur_on_hill, line, inside_line]
    :edges | :seams => [sky, fur, inside_line, outside_line, past_line]
    :reach(brush) | :tone(brush) => brush.probes()
  }
}

pub fn Topic.sign_in(self, picture: Picture) -> Sign {
  match @subject {
    :whole => whole_sign(picture)
    :edges => edge_sign(picture)
    :seams => seam_sign(picture)
    :reach(brush) => reach_sign(picture, brush)
    :tone(brush) => tone_sign(picture, brush)
  }
}

pub proof fn only_signs_of_shadows_depend_on_the_shade(topic: Topic, picture: Picture) {
  require topic is not :shadow_reach | :shadow_tone
  claim topic.sign_in(picture) == topic.sign_in(Picture { ..picture, shade: lavender })

  prove every spot in topic.probes() {
    picture.color_of(spot) == Picture { ..picture, shade: lavender }.color_of(spot)
  } by {
    unshaded_spots_ignore_the_shade(picture, spot)
  }
}

fn differ(picture: Picture, a: Spot, b: Spot) -> Bool { picture.color_of(a) != picture.color_of(b) }

fn whole_sign(picture: Picture) -> Sign {
  has_lines = differ(picture, line, inside_line)
  has_scenery = picture.color_of(sky) != white
  if not differ(picture, fur, sky) {
    return if not has_lines {
      :scenery_only
    } else if has_scenery {
      :lines_on_scenery
    } else {
      :lines_on_white
    }
  }

  if differ(picture, fur, fur_on_hill) { return :see_through }
  if not has_lines { return :lines_buried }
  if has_scenery { :complete } else { :on_white }
}

fn edge_sign(picture: Picture) -> Sign {
  if not differ(picture, fur, sky) { return :unseen }
  has_fringe = differ(picture, inside_line, fur) or differ(picture, outside_line, past_line)
  match (has_fringe, differ(picture, past_line, sky)) {
    (false, false) => :clean
    (true, false) => :fringe
    (false, true) => :bleed
    (true, true) => :fringe_and_bleed
  }
}

// This is for when the line art is hidden.
fn seam_sign(picture: Picture) -> Sign {
  if not differ(picture, fur, sky) { return :unseen }
  if differ(picture, inside_line, fur) { :gaps } else { :fills_meet }
}

fn reach_sign(picture: Picture, brush: Brush) -> Sign {
  match (differ(picture, brush.on(fur), fur), differ(picture, brush.on(sky), sky)) {
    (true, false) => :contained
    (true, true) => :spilling
    (false, true) => :behind
    (false, false) => :unseen
  }
}

// The tone is judged on the character if it shows there, and otherwise on the background.
fn tone_sign(picture: Picture, brush: Brush) -> Sign {
  tone_on(picture, brush, fur, scarf) else (tone_on(picture, brush, sky, hill) else :unseen)
}

// Paint is opaque if it makes two different colors the same.
fn tone_on(picture: Picture, brush: Brush, a: Spot, b: Spot) -> Sign? {
  if not differ(picture, a, b) or not differ(picture, brush.on(a), a) { return none }
  if not differ(picture, brush.on(a), brush.on(b)) { return :opaque }
  is_darker = picture.color_of(brush.on(a)).brightness() < picture.color_of(a).brightness()
  if is_darker { :darker } else { :lighter }
}
