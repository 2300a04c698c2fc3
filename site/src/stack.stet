// A stack of layers with all of its settings, and what it should be.
import ./order { Order, Role }

pub table Blend | title: Str {
  normal        | "Normal"
  multiply      | "Multiply"
  screen        | "Screen"
}

// What's between the lines on the line art's layer. Deleting white paper with a magic wand leaves a
// pale halo around each line.
pub type Paper = clear | white | halo

// Where the flat colors end: under the lines, just short of them, or past them.
pub type Edge = tucked | short | over

// How shadows or highlights are laid on. A clipped layer only shows where its base has paint, and
// its base is the nearest layer below it that isn't clipped.
pub data Effect { blend: Blend, is_clipped: Bool = true }

// The defaults are a stack with nothing wrong.
pub data Settings {
  paper: Paper = :clear,
  edge: Edge = :tucked,
  line_blend: Blend = :normal,
  flat_blend: Blend = :normal,
  shadows: Effect = Effect { blend: :multiply },
  highlights: Effect = Effect { blend: :screen },
}

pub fn Settings.blend(self, role: Role) -> Blend {
  match role {
    :lines => @line_blend
    :highlights => @highlights.blend
    :shadows => @shadows.blend
    :flats => @flat_blend
    :background => :normal
  }
}

pub fn Settings.set_blend(edit self, role: Role, blend: Blend) {
  match role {
    :lines => @line_blend = blend
    :highlights => @highlights.blend = blend
    :shadows => @shadows.blend = blend
    :flats => @flat_blend = blend
    :background => {}
  }
}

pub fn Settings.is_clipped(self, role: Role) -> Bool {
  match role {
    :highlights => @highlights.is_clipped
    :shadows => @shadows.is_clipped
    else => false
  }
}

pub fn Settings.set_clipped(edit self, role: Role, is_clipped: Bool) {
  match role {
    :highlights => @highlights.is_clipped = is_clipped
    :shadows => @shadows.is_clipped = is_clipped
    else => {}
  }
}

pub data Stack { order: Order, settings: Settings = Settings {} }

// README.md's words for a corrected stack. It spells them out, so that it doesn't share a slip in
// the order of Role's cases or in the defaults of Settings.
pub spec fn Stack.is_right(self) -> Bool {
  top_down: [Role] = [:lines, :highlights, :shadows, :flats, :background]
  (shadows, highlights) = (@settings.shadows, @settings.highlights)
  @order.roles == top_down.filter(role => @order.has(role))
    and (@settings.paper == :clear or @settings.line_blend == :multiply)
    and (if @order.has(:highlights) { highlights.blend == :screen and highlights.is_clipped })
    and (if @order.has(:shadows) { shadows.blend == :multiply and shadows.is_clipped })
    and @settings.flat_blend == :normal
    and @settings.edge == :tucked
}

// The stack as it should be. It keeps the same layers, and the line art as it was drawn: Multiply
// makes any white on that layer vanish without erasing a thing.
pub fn Stack.corrected(self) -> Stack {
  claim result.is_right() and is_permutation(result.order.roles, @order.roles)
  claim result.settings.paper == @settings.paper
  claim if @settings.paper == :clear { result.settings.line_blend == @settings.line_blend }
  claim if @is_right() { result == self }

  right = Settings {}
  settings = Settings {
    paper: @settings.paper,
    line_blend: if @settings.paper == :clear { @settings.line_blend } else { :multiply },
    shadows: if @order.has(:shadows) { right.shadows } else { @settings.shadows },
    highlights: if @order.has(:highlights) { right.highlights } else { @settings.highlights },
  }

  Stack { order: @order.corrected(), settings }
}
