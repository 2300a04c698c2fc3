import ./description { Description }
import ./helpers { every_layer_set, order_of, stack_of, usual }
import ./sample { draw_panel }
import ./stack { Effect }

const fur = Spot { hue: :fur }
const shaded_fur = Spot { hue: :fur, is_shaded: true }
const shaded_sky = Spot { is_shaded: true }
const line = Spot { hue: :fur, ink: 255, is_by_line: true }
const beside_line = Spot { hue: :fur, is_by_line: true }
const past_line = Spot { hue: :fur, is_outside: true }

// These are the fur and the sky multiplied by the shade, worked out by hand.
const dark_fur = rgb(0xa74729)
const dark_sky = rgb(0x868cd0)

fn seen(
  spot: Spot,
  roles: [Role] = usual,
  settings: Settings = Settings {},
  hidden: Role? = none,
) -> Color {
  Picture { stack: stack_of(roles, settings: settings), hidden }.color_of(spot)
}

test "a correct stack has ink over shaded flats, and a clean background" {
  expect seen(line) == ink
  expect seen(beside_line) == Hue.fur.color
  expect seen(shaded_fur) == dark_fur
  expect seen(shaded_sky) == Scenery.sky.color
  expect seen(past_line) == Scenery.sky.color
}

test "a short fill shows the background beside a line, and a sloppy one covers it" {
  expect seen(beside_line, settings: Settings { edge: :short }) == Scenery.sky.color
  expect seen(beside_line, roles: [:lines, :flats], settings: Settings { edge: :short }) == white
  expect seen(past_line, settings: Settings { edge: :over }) == Hue.fur.color
}

test "white on the line art covers the color, until it's multiplied" {
  expect seen(fur, settings: Settings { paper: :white }) == white
  expect seen(fur, settings: Settings { paper: :halo }) == Hue.fur.color
  expect seen(beside_line, settings: Settings { paper: :halo }) == white
  expect seen(beside_line, settings: Settings { paper: :halo, line_blend: :multiply })
    == Hue.fur.color
}

test "a shadow that isn't clipped spills" {
  loose = Settings { shadows: Effect { blend: :multiply, is_clipped: false } }
  expect seen(shaded_sky, settings: loose) == dark_sky
  expect seen(shaded_fur, settings: loose) == dark_fur
}

test "a clipped shadow follows whatever is below it" {
  on_background: List<Role> = [:lines, :flats, :shadows, :background]
  expect seen(shaded_sky, roles: on_background) == dark_sky
  expect seen(shaded_fur, roles: on_background) == Hue.fur.color
  expect seen(shaded_fur, roles: [:shadows, :lines, :flats]) == Hue.fur.color
}

test "a clipped layer with nothing below it shows as if it weren't clipped" {
  expect seen(shaded_sky, roles: [:lines, :flats, :shadows]) == lavender
}

test "hiding a base hides what's clipped to it" {
  expect seen(shaded_fur, hidden: :flats) == Scenery.sky.color
  expect seen(shaded_fur, hidden: :shadows) == Hue.fur.color
  expect seen(line, hidden: :lines) == Hue.fur.color
}

test "her own shade is blended as lavender is, and the highlights keep their color" {
  gray = rgb(0x808080)
  expect Blend.all.map(blend => {
    stack = stack_of(usual, settings: Settings { shadows: Effect { blend } })
    Picture { stack, shade: gray }.color_of(shaded_fur)
  }) == [gray, rgb(0x773a18), rgb(0xf7b998)]

  lit_fur = Spot { hue: :fur, is_lit: true }
  expect Picture { stack: stack_of(Role.all), shade: gray }.color_of(lit_fur) == rgb(0xfbc86f)
}

test "flats above the lines cover them" {
  expect seen(line, roles: [:flats, :lines]) == Hue.fur.color
}

// What the artist means to see where there's no ink: the flats with their shade and light on the
// character, and only the background off it.
fn as_meant(roles: [Role], spot: Spot, shade: Color) -> Color {
  behind = if roles.has(:background) { spot.scenery.color } else { white }
  hue = spot.hue else return behind
  if spot.is_outside { return behind }
  var color = hue.color
  if spot.is_shaded and roles.has(:shadows) {
    color = color.under(Paint { color: shade }, :multiply)
  }

  if spot.is_lit and roles.has(:highlights) { color = color.under(Paint { color: light }, :screen) }
  color
}

test "every corrected stack has dark lines, no fringe beside them and no spill past them" {
  set_time_limit(120s)
  shade = each(lavender, rgb(0xa07850), white, rgb(0x000000))
  spots = draw_panel(:wide).spots
  for roles in every_layer_set() {
    faulty = Description { order: order_of(roles) }.candidates()
    for stack in Set.of(faulty.map(stack => stack.corrected())) {
      for spot in spots {
        color = Picture { stack, shade }.color_of(spot)
        if spot.ink == 0 { expect color == as_meant(roles, spot, shade) }
        if spot.ink == 255 { expect color.brightness() <= ink.brightness() }
      }
    }
  }
}
