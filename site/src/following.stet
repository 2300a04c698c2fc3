// What becomes of a stack when someone follows the page's advice, or slips in doing so.
import ./following_spec { after_doubt, after_steps, has_move, is_slip }
import ./order { Role }
import ./repair { Step, changed }
import ./stack { Stack }
import ./verdict { Doubt }

// The stack once every step has been made, as it's worded.
pub fn follow(steps: [Step], suspect: Stack) -> Stack {
  claim result == after_steps(suspect, steps)

  var stack = suspect
  for step in steps {
    // The step says either to grow the flats or to trim them, and neither mends the other's fault.
    if step.change == :tuck_fills and stack.settings.edge != step.before.settings.edge { continue }
    stack = changed(stack, step.change)
  }

  stack
}

// The stack after each single slip: a step that's left out, or clipping that's lost to a move.
pub fn slips(steps: [Step], suspect: Stack) -> List<Stack> {
  claim every stack: Stack { result.has(stack) == is_slip(suspect, steps, stack) }

  var found = List.filled_by(steps.size, at => follow(steps[..at] + steps[at + 1..], suspect))

  // `outcomes` would reach these anyway, with every other clipping. Being slips ranks them ahead of
  // those, and so decides which stack is taken for theirs when several fit.
  if may_upset_clipping(steps) {
    done = follow(steps, suspect)
    if suspect.order.has(:shadows) { found.push(with_clipping(done, :shadows, false)) }
    if suspect.order.has(:highlights) { found.push(with_clipping(done, :highlights, false)) }
  }

  found
}

// A move never changes the clipping in our stacks, but it can in a painting program. The reminder
// and the next round's candidates both go by this, since that round has to allow for the reminder.
pub fn may_upset_clipping(steps: [Step]) -> Bool {
  claim result == has_move(steps)

  steps.any(step => step.change is :move(_, _))
}

// A stack that lacks the layer is left as it is.
pub fn with_clipping(take stack: Stack, role: Role, is_clipped: Bool) -> Stack {
  if stack.order.has(role) { stack.settings.set_clipped(role, is_clipped) }
  stack
}

// The stack once they've done as the doubt says, or none if that changes nothing. Most doubts leave
// most stacks alone, and none saves `outcomes` from looking each of those up in its set again.
pub fn acted_on(stack: Stack, doubt: Doubt) -> Stack? {
  claim (result else stack) == after_doubt(stack, doubt)
  claim result != stack

  after = match doubt {
    :order => Stack { ..stack, order: stack.order.corrected() }
    // It only asks for Multiply if there's white on the layer.
    :setting(:lines_multiply) if stack.settings.paper == :clear => return none
    :setting(setting) => Stack { ..stack, settings: setting.applied_to(stack.settings) }
  }

  if after == stack { none } else { after }
}
