// A slow model of someone at her own file. She goes by the words of each change and doubt, as the
// page gives them, so this shares nothing with the code that works out what she may have.
import ./helpers { order_of }
import ./order { Role }
import ./stack { Blend, Stack }

pub fn after_doing(instructions: [Text], take stack: Stack) -> Stack {
  for words in instructions { do_one(words, edit stack) }
  stack
}

fn do_one(words: Str, edit stack: Stack) {
  if words.starts_with("Grow the flats") and stack.settings.edge == :short {
    stack.settings.edge = :tucked
  }

  if words.starts_with("Trim the flats") and stack.settings.edge == :over {
    stack.settings.edge = :tucked
  }

  if words == "Clip the shadows to the flats" { stack.settings.shadows.is_clipped = true }
  if words == "Clip the highlights to the flats" { stack.settings.highlights.is_clipped = true }
  for role in Role.all {
    for blend in Blend.all {
      if words == "Set the {role.noun} to {blend.title}" { stack.settings.set_blend(role, blend) }
    }

    if not words.starts_with("Move the {role.noun} to") { continue }
    others = stack.order.roles.filter(other => other != role)
    above = others.find_where(other => words.ends_with("just under the {other.noun}"))
    at = if above is some(i) { i + 1 } else { 0 }
    stack.order = order_of(others[..at] + [role] + others[at..])
  }
}

// Her file once she has done as one line of "If it still looks wrong" says.
pub fn after_checking(words: Str, take stack: Stack) -> Stack {
  if words == "Make sure that your layers end up in the corrected stack’s order." {
    top_down: List<Role> = [:lines, :highlights, :shadows, :flats, :background]
    stack.order = order_of(top_down.filter(role => stack.order.has(role)))
  }

  if words.starts_with("If there’s any white on the line art") and stack.settings.paper != :clear {
    stack.settings.line_blend = :multiply
  }

  if words == "Make sure that the flats end under the lines." { stack.settings.edge = :tucked }
  for role in Role.all {
    if words == "Make sure that the {role.noun} are clipped." {
      stack.settings.set_clipped(role, true)
    }

    for blend in Blend.all {
      if words == "Make sure that the {role.noun} are set to {blend.title}." {
        stack.settings.set_blend(role, blend)
      }
    }
  }

  stack
}

// Her file after each single slip that she could make, in the order that README.md gives under
// "Later rounds".
pub fn after_slipping(instructions: [Text], stack: Stack) -> List<Stack> {
  var files =
    instructions.map(missed => after_doing(instructions.filter(words => words != missed), stack))
  had_move = instructions.any(words => words.starts_with("Move"))
  if had_move and stack.order.has(:shadows) {
    var file = after_doing(instructions, stack)
    file.settings.shadows.is_clipped = false
    files.push(file)
  }

  if had_move and stack.order.has(:highlights) {
    var file = after_doing(instructions, stack)
    file.settings.highlights.is_clipped = false
    files.push(file)
  }

  files
}

// Her file after each thing that she or her program could do to its clipping.
pub fn after_reclipping(instructions: [Text], stack: Stack) -> List<Stack> {
  if not instructions.any(words => words.starts_with("Move")) { return [stack] }
  [(true, true), (true, false), (false, true), (false, false)].map(((shadows, highlights)) => {
    var file = stack
    if file.order.has(:shadows) { file.settings.shadows.is_clipped = shadows }
    if file.order.has(:highlights) { file.settings.highlights.is_clipped = highlights }
    file
  })
}

// Her file once she has clipped all that the reminder names, if there is one.
pub fn after_obeying(instructions: [Text], stack: Stack) -> Stack {
  after_reclipping(instructions, stack)[0]
}
