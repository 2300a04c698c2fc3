// What each layer has at one point of the sample panel, and the color that a stack makes of it.
import ./color { Color, Paint, no_paint, rgb, white }
import ./order { Role }
import ./stack { Blend, Settings, Stack }

// The flat colors of the character.
pub table Hue | color: Color {
  fur         | rgb(0xee7330)
  cream       | rgb(0xffdfae)
  brown       | rgb(0x7c4034)
  scarf       | rgb(0x14948c)
  stripe      | rgb(0xffc93c)
  blush       | rgb(0xf4807f)
  glint       | rgb(0xfffdf6)
}

// The colors of the background. They're pale, which is what makes a gap in the flats look pale.
pub table Scenery | color: Color {
  sky             | rgb(0xbfe4f2)
  cloud           | rgb(0xf3fafc)
  sun             | rgb(0xfdf0b0)
  far_hill        | rgb(0xa9d5cd)
  hill            | rgb(0xc3e39b)
  tree            | rgb(0x86c0a8)
}

const ink = rgb(0x2b1d2e)
pub const light = rgb(0xc49a4e)

// The shadows' paint, unless someone gives their own.
pub const lavender = rgb(0xb39ddb)

pub data Spot {
  scenery: Scenery = :sky,
  // Outside the outline, this is the color that a sloppy fill would spill here.
  hue: Hue? = none,
  is_outside: Bool = false,
  // How much of the point a line covers, from 0 to 255.
  ink: u8 = 0,
  // Whether it's under or right beside a line, where a bucket stops and a halo sits.
  is_by_line: Bool = false,
  is_shaded: Bool = false,
  is_lit: Bool = false,
}

// What the one layer holds here, if the shadows are painted in `shade`.
pub fn Spot.paint(self, role: Role, settings: Settings, shade: Color) -> Paint {
  match role {
    :lines => @line_paint(settings)
    :highlights => if @is_lit { Paint { color: light } } else { no_paint }
    :shadows => if @is_shaded { Paint { color: shade } } else { no_paint }
    :flats => @flat_paint(settings)
    :background => Paint { color: @scenery.color }
  }
}

fn Spot.line_paint(self, settings: Settings) -> Paint {
  line = Paint { color: ink, alpha: @ink }
  is_on_white = settings.paper == :white or (settings.paper == :halo and @is_by_line)
  if is_on_white { Paint { color: white.under(line, :normal) } } else { line }
}

fn Spot.flat_paint(self, settings: Settings) -> Paint {
  hue = @hue else return no_paint
  is_filled = match settings.edge {
    :tucked => not @is_outside
    :short => not @is_outside and not @is_by_line
    :over => true
  }

  if is_filled { Paint { color: hue.color } } else { no_paint }
}

// A stack as it's seen, perhaps with one layer's eye turned off. `shade` is the shadows' paint.
pub data Picture { stack: Stack, hidden: Role? = none, shade: Color = lavender }

// Lays the layers on white paper, from the bottom up. A clipped layer is blended into its base
// first, so it only shows where the base does, and it's hidden whenever the base is.
pub fn Picture.color_of(self, spot: Spot) -> Color {
  settings = @stack.settings
  var canvas = white, base = no_paint, base_blend = Blend.normal, has_base = false
  for role in reverse @stack.order.roles {
    paint = if @hidden == role { no_paint } else { spot.paint(role, settings, @shade) }
    if has_base and settings.is_clipped(role) {
      base.color = base.color.under(paint, settings.blend(role))
    } else {
      canvas = canvas.under(base, base_blend)
      (base, base_blend, has_base) = (paint, settings.blend(role), true)
    }
  }

  canvas.under(base, base_blend)
}

// The claims about a repair say that it keeps `paper`. This is why that keeps the drawing.
pub proof fn line_art_depends_only_on_paper(spot: Spot, before: Settings, after: Settings) {
  require before.paper == after.paper
  claim every shade: Color {
    spot.paint(:lines, before, shade) == spot.paint(:lines, after, shade)
  }
}

// The color that someone picks is the shadows' paint, and changes no other layer.
pub proof fn only_the_shadows_take_the_shade(spot: Spot, settings: Settings, shade: Color) {
  claim if spot.is_shaded {
    spot.paint(:shadows, settings, shade) == Paint { color: shade }
  }

  claim every role: Role {
    if role != :shadows or not spot.is_shaded {
      spot.paint(role, settings, shade) == spot.paint(role, settings, lavender)
    }
  }
}

pub proof fn unshaded_spots_ignore_the_shade(picture: Picture, spot: Spot) {
  require not spot.is_shaded
  claim picture.color_of(spot) == Picture { ..picture, shade: lavender }.color_of(spot)
}

// Away from the ink, a right stack has no spill off the character and no fringe on it.
pub proof fn a_right_stack_looks_right(stack: Stack, spot: Spot, shade: Color) {
  require stack.is_right() and stack.settings.line_blend != :screen and spot.ink == 0

  spec color = Picture { stack, shade }.color_of(spot)
  spec behind = if stack.order.has(:background) { spot.scenery.color } else { white }
  claim if spot.hue is none or spot.is_outside { color == behind }
  claim if spot.hue is some(hue)
      and not spot.is_outside
      and not spot.is_shaded
      and not spot.is_lit {
    color == hue.color
  }

  spec roles = stack.order.roles
  prove roles == [:lines, :flats]
    or roles == [:lines, :flats, :background]
    or roles == [:lines, :shadows, :flats]
    or roles == [:lines, :shadows, :flats, :background]
    or roles == [:lines, :highlights, :flats]
    or roles == [:lines, :highlights, :flats, :background]
    or roles == [:lines, :highlights, :shadows, :flats]
    or roles == [:lines, :highlights, :shadows, :flats, :background]
}
