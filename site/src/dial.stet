// The things about a layer that can be set one way or another, and so can be set wrong.
import ./order { Role }
import ./stack { Settings }

pub table Dial | role: Role  | title: Str {
  paper        | :lines      | "Between the lines"
  line_blend   | :lines      | "Blend mode"
  light_blend  | :highlights | "Blend mode"
  light_clip   | :highlights | "Clipping"
  shadow_blend | :shadows    | "Blend mode"
  shadow_clip  | :shadows    | "Clipping"
  edge         | :flats      | "Fill edges"
  flat_blend   | :flats      | "Blend mode"
}

// `rarity` is a rough guess at how seldom beginners have the setting. It only decides which stack
// is shown when several fit equally well.
pub table Setting   | dial: Dial    | title: Str              | rarity: Int {
  lines_clear       | :paper        | "Transparent"           | 0
  lines_on_white    | :paper        | "White paper"           | 2
  lines_cut_out     | :paper        | "White, erased"         | 2
  lines_normal      | :line_blend   | "Normal"                | 0
  lines_multiply    | :line_blend   | "Multiply"              | 1
  light_screen      | :light_blend  | "Screen"                | 0
  light_normal      | :light_blend  | "Normal"                | 2
  light_multiply    | :light_blend  | "Multiply"              | 4
  light_clipped     | :light_clip   | "Clipped"               | 0
  light_unclipped   | :light_clip   | "Not clipped"           | 1
  shadows_multiply  | :shadow_blend | "Multiply"              | 0
  shadows_normal    | :shadow_blend | "Normal"                | 2
  shadows_screen    | :shadow_blend | "Screen"                | 4
  shadows_clipped   | :shadow_clip  | "Clipped"               | 0
  shadows_unclipped | :shadow_clip  | "Not clipped"           | 1
  fills_tucked      | :edge         | "Fills under the lines" | 0
  fills_short       | :edge         | "Fills stop short"      | 1
  fills_over        | :edge         | "Fills run over"        | 2
  flats_normal      | :flat_blend   | "Normal"                | 0
  flats_multiply    | :flat_blend   | "Multiply"              | 3
}

pub fn dials_of(role: Role) -> List<Dial> { Dial.all.filter(dial => dial.role == role) }

pub fn Dial.options(self) -> List<Setting> { Setting.all.filter(setting => setting.dial == self) }

// How the dial is set in `settings`.
pub fn Dial.read(self, settings: Settings) -> Setting {
  claim result.dial == self and result.holds_in(settings)

  @options().first_where(option => option.holds_in(settings)) else panic("A dial has no setting.")
}

pub fn Setting.holds_in(self, settings: Settings) -> Bool {
  claim result == @describes(settings)

  @applied_to(settings) == settings
}

// What each setting means. Other claims rely on `holds_in`, so this checks it by another route.
spec fn Setting.describes(self, settings: Settings) -> Bool {
  match self {
    :lines_clear => settings.paper == :clear
    :lines_on_white => settings.paper == :white
    :lines_cut_out => settings.paper == :halo
    :lines_normal => settings.line_blend == :normal
    :lines_multiply => settings.line_blend == :multiply
    :light_screen => settings.highlights.blend == :screen
    :light_normal => settings.highlights.blend == :normal
    :light_multiply => settings.highlights.blend == :multiply
    :light_clipped => settings.highlights.is_clipped
    :light_unclipped => not settings.highlights.is_clipped
    :shadows_multiply => settings.shadows.blend == :multiply
    :shadows_normal => settings.shadows.blend == :normal
    :shadows_screen => settings.shadows.blend == :screen
    :shadows_clipped => settings.shadows.is_clipped
    :shadows_unclipped => not settings.shadows.is_clipped
    :fills_tucked => settings.edge == :tucked
    :fills_short => settings.edge == :short
    :fills_over => settings.edge == :over
    :flats_normal => settings.flat_blend == :normal
    :flats_multiply => settings.flat_blend == :multiply
  }
}

pub fn Setting.applied_to(self, take settings: Settings) -> Settings {
  role = @dial.role
  match self {
    :lines_clear => settings.paper = :clear
    :lines_on_white => settings.paper = :white
    :lines_cut_out => settings.paper = :halo
    :fills_tucked => settings.edge = :tucked
    :fills_short => settings.edge = :short
    :fills_over => settings.edge = :over
    :lines_normal | :light_normal | :shadows_normal | :flats_normal =>
      settings.set_blend(role, :normal)
    :lines_multiply | :light_multiply | :shadows_multiply | :flats_multiply =>
      settings.set_blend(role, :multiply)
    :light_screen | :shadows_screen => settings.set_blend(role, :screen)
    :light_clipped | :shadows_clipped => settings.set_clipped(role, true)
    :light_unclipped | :shadows_unclipped => settings.set_clipped(role, false)
  }

  settings
}
