// The words of the conclusion: what to change, and why.
import ./following { may_upset_clipping }
import ./order { Role }
import ./programs { Program, directions }
import ./repair { Repair, Step }
import ./stack { Blend, Edge, Paper }
import ./verdict { Doubt, Ending, Verdict }

pub fn headline(round_number: Int, ending: Ending) -> Text {
  match (round_number, ending) {
    (1, :changes(count)) => "{count.with_noun("change", "changes")} should fix it"
    (_, :changes(count)) => "{count.with_noun("more change", "more changes")} should fix it"
    (1, :no_changes) => "We found nothing to change"
    (_, :no_changes) => "That should have fixed it"
    (_, :inconclusive) => "We couldn’t narrow it down"
  }
}

pub fn instruction(step: Step) -> Text {
  match step.change {
    :move(role, none) => "Move the {role.noun} to the top"
    :move(role, some(above)) => "Move the {role.noun} to just under the {above.noun}"
    :set_blend(role, blend) => "Set the {role.noun} to {blend.title}"
    :clip(role) => "Clip the {role.noun} to the flats"
    :tuck_fills if step.before.settings.edge == :short =>
      "Grow the flats until they run under the lines"
    :tuck_fills => "Trim the flats back to the middle of the lines"
  }
}

pub fn reason(step: Step) -> Str {
  settings = step.before.settings
  match step.change {
    :move(role, _) => why_move(role)
    :set_blend(:lines, _) => why_multiply_lines(settings.paper)
    :set_blend(role, _) => why_blend(role, settings.blend(role))
    :clip(_) => "Without clipping, every stroke that strays off the character shows. With it, the paint only shows where the flats are."
    :tuck_fills => why_tuck(settings.edge)
  }
}

table why_move(role: Role) -> Str {
  :lines      => "Whatever is above the ink can paint over it, or get clipped to it."
  :highlights => "There they light up the colors and the shadows, and leave the ink dark."
  :shadows    => "Shadows have to be above the flats to darken them, and below the ink to leave it alone."
  :flats      => "The flats are the base. Shading and ink go above them, and the background goes below."
  :background => "The background is solid, so it hides every layer that’s under it."
}

table why_multiply_lines(paper: Paper) -> Str {
  :clear => "This is in case your line art is on white paper, which would now hide your colors. If it’s transparent, Multiply is harmless."
  :halo  => "Erasing the paper left pale pixels along each line. On Multiply they vanish, and you don’t have to touch the drawing."
  :white => "The white of the paper is solid paint, which hides what’s under it. On Multiply, white turns clear and the ink stays."
}

table why_blend(role: Role, was: Blend) -> Str {
  :flats   | _         => "On Multiply, the flats let whatever is behind them show through and muddy them."
  :shadows | :screen   => "Screen can only lighten, so the shadows come out as a glow. Multiply darkens."
  :shadows | _         => "On Normal, the shadow’s own color covers the flats. Multiply darkens each color instead."
  _        | :multiply => "Multiply can only darken, so the highlights come out as stains. Screen lightens."
  _        | _         => "On Normal, the highlight’s own color covers the flats. Screen lightens each color instead."
}

table why_tuck(edge: Edge) -> Str {
  :short => "The bucket stops at a line’s soft edge, and leaves a pale strip unpainted. Two or three more pixels close it."
  else   => "The color reaches past the outline. Ending it under the ink hides its edge."
}

// `last_time` has the previous round's changes. They're compared by their words, since growing the
// flats and trimming them are one Change.
pub fn repeat_notice(step: Step, last_time: [Step]) -> Str? {
  if not last_time.any(earlier => instruction(earlier) == instruction(step)) { return none }
  "We asked for this last time, and it may not have taken. Check that the right layer is selected."
}

pub fn clipping_reminder(plan: Repair) -> Text? {
  clipped = [Role.highlights, Role.shadows].filter(role => plan.end.order.has(role))
  if clipped.is_empty() or not may_upset_clipping(plan.steps) { return none }
  nouns = clipped.map(role => role.noun).join(" and ")
  "Moving a layer can turn clipping on or off. Afterwards, check that the {nouns} are clipped to the flats, and that nothing else is clipped."
}

pub fn thing_to_check(doubt: Doubt) -> Text {
  match doubt {
    :order => "Make sure that your layers end up in the corrected stack’s order."
    :setting(:lines_multiply) => "If there’s any white on the line art’s layer, set it to Multiply."
    :setting(:fills_tucked) => "Make sure that the flats end under the lines."
    :setting(setting) if setting.dial is :shadow_clip | :light_clip =>
      "Make sure that the {setting.dial.role.noun} are clipped."
    :setting(setting) => "Make sure that the {setting.dial.role.noun} are set to {setting.title}."
  }
}

// The steps as a numbered list, and the advice that follows them, to paste beside the drawing.
pub fn as_text(verdict: Verdict, program: Program, last_time: [Step] = []) -> Text {
  var text = ""
  for i, step in verdict.repair.steps {
    text.add("{i + 1}. {instruction(step)}. {directions(step, program)}")
    if repeat_notice(step, last_time) is some(notice) { text.add(" {notice}") }
    text.add("\n")
  }

  if clipping_reminder(verdict.repair) is some(reminder) { text.add("{reminder}\n") }
  if not verdict.doubts.is_empty() { text.add("\nIf it still looks wrong:\n") }
  for doubt in verdict.doubts { text.add("- {thing_to_check(doubt)}\n") }
  text
}
