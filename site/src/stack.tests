import ./helpers { stack_of, usual }

test "the corrected stack has its layers in order, tucked fills and clipped shadows" {
  settings = Settings {
    edge: :short,
    flat_blend: :multiply,
    shadows: Effect { blend: :normal, is_clipped: false },
  }

  expect stack_of([:background, :flats, :lines, :shadows], settings: settings).corrected()
    == stack_of(usual)
}

test "line art with any white on it is multiplied, and otherwise left alone" {
  for blend in [Blend.normal, Blend.multiply] {
    for paper in Paper.all {
      before = stack_of(usual, settings: Settings { paper, line_blend: blend })
      after = before.corrected().settings
      expect after.paper == paper
      expect after.line_blend == if paper == :clear { blend } else { :multiply }
    }
  }
}
