import ./helpers { stack_of, usual }
import ./order { Role }
import ./stack { Blend, Effect, Settings }

fn sign(
  topic: Topic,
  roles: [Role] = usual,
  settings: Settings = Settings {},
  hidden: Role? = none,
) -> Sign {
  topic.sign_in(Picture { stack: stack_of(roles, settings: settings), hidden })
}

fn shadows(blend: Blend, is_clipped: Bool) -> Settings {
  Settings { shadows: Effect { blend, is_clipped } }
}

test "a correct stack shows no sign of trouble" {
  expect Topic.all.map(topic => sign(topic, roles: Role.all))
    == [:complete, :clean, :fills_meet, :contained, :darker, :contained, :lighter]
}

test "the whole picture shows what covers what" {
  expect sign(:whole, roles: [:lines, :flats]) == :on_white
  expect sign(:whole, roles: [:flats, :lines, :background]) == :lines_buried
  expect sign(:whole, roles: [:lines, :background, :flats]) == :lines_on_scenery
  expect sign(:whole, roles: [:background, :lines, :flats]) == :scenery_only
  expect sign(:whole, settings: Settings { paper: :white }) == :lines_on_white
  expect sign(:whole, settings: Settings { flat_blend: :multiply }) == :see_through
}

test "a short fill and a halo both make a fringe, and hiding the lines tells them apart" {
  (short, halo) = (Settings { edge: :short }, Settings { paper: :halo })
  expect sign(:edges, settings: short) == :fringe
  expect sign(:edges, settings: halo) == :fringe
  expect sign(:seams, settings: short, hidden: :lines) == :gaps
  expect sign(:seams, settings: halo, hidden: :lines) == :fills_meet
}

test "color can run over the lines, with or without a fringe" {
  expect sign(:edges, settings: Settings { edge: :over }) == :bleed
  expect sign(:edges, settings: Settings { edge: :over, paper: :halo }) == :fringe_and_bleed
  expect sign(:edges, settings: Settings { paper: :white }) == :unseen
}

test "shadows spill, fall behind the character or vanish" {
  expect sign(:shadow_reach, settings: shadows(:multiply, false)) == :spilling
  expect sign(:shadow_reach, roles: [:lines, :flats, :shadows, :background]) == :behind
  expect sign(:shadow_reach, roles: [:shadows, :lines, :flats, :background]) == :unseen
}

test "a blend mode shows in the tone, even if it's only on the background" {
  expect sign(:shadow_tone, settings: shadows(:normal, true)) == :opaque
  expect sign(:shadow_tone, settings: shadows(:screen, true)) == :lighter
  expect sign(
    :shadow_tone,
    roles: [:lines, :flats, :shadows, :background],
    settings: shadows(:normal, true),
  ) == :opaque
  expect sign(:light_tone, roles: Role.all, settings: Settings {
    highlights: Effect { blend: :multiply },
  }) == :darker
}
