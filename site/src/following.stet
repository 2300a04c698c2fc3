// What becomes of a stack when someone follows the page's advice, or slips in doing so.
import ./following_spec { after_doubt, after_steps, is_slip }
import ./order { Role }
import ./repair { Step, changed }
import ./stack { Stack }
import ./verdict { Doubt }

// The stack once every step has been made, as it's worded.
pub fn follow(steps: [Step], suspect: Stack) -> Stack {
  claim result == after_steps(suspect, steps)

  var stack = suspect
  for step in steps {
    // The step says either to grow the flats or to trim them, and neither mends the other's fault.
    if step.change == :tuck_fills and stack.settings.edge != step.before.settings.edge { continue }
    stack = changed(stack, step.change)
  }

  stack
}

pub fn slips(steps: [Step], suspect: Stack) -> List<Stack> {
  claim every stack: Stack { result.has(stack) == is_slip(suspect, steps, stack) }

  var found = List.filled_by(steps.size, at => follow(steps[..at] + steps[at + 1..], suspect))

  // In a painting program, a move can undo the clipping.
  if has_move(steps) {
    done = follow(steps, suspect)
    if suspect.order.has(:shadows) { found.push(unclipped(done, :shadows)) }
    if suspect.order.has(:highlights) { found.push(unclipped(done, :highlights)) }
  }

  found
}

pub fn has_move(steps: [Step]) -> Bool { steps.any(step => step.change is :move(_, _)) }

pub fn with_clipping_switched(take stack: Stack, role: Role) -> Stack {
  if stack.order.has(role) {
    stack.settings.set_clipped(role, not stack.settings.is_clipped(role))
  }

  stack
}

fn unclipped(take stack: Stack, role: Role) -> Stack {
  stack.settings.set_clipped(role, false)
  stack
}

// It's none if the stack is as the doubt says already.
pub fn acted_on(stack: Stack, doubt: Doubt) -> Stack? {
  claim (result else stack) == after_doubt(stack, doubt)

  after = match doubt {
    :order => Stack { ..stack, order: stack.order.corrected() }
    // It only asks for Multiply if there's white on the layer.
    :setting(:lines_multiply) if stack.settings.paper == :clear => return none
    :setting(setting) => Stack { ..stack, settings: setting.applied_to(stack.settings) }
  }

  if after == stack { none } else { after }
}
