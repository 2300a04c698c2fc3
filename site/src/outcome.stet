// What someone may have once they say that they've made the changes.
import ./following { could_end_as, could_make, could_reclip, is_slip }
import ./order { Role }
import ./repair { Step }
import ./stack { Stack }
import ./verdict { follow }

// The likeliest come first: each suspect with every change made, then each one's slips, and then
// all of those with other clipping. A stack that's reached twice keeps its first place.
pub fn outcomes(steps: [Step], suspects: [Stack]) -> List<Stack> {
  claim every stack: Stack {
    result.has(stack) == any suspect in suspects { could_end_as(suspect, steps, [], stack) }
  }

  claim every later in 0..result.size {
    every earlier in 0..later { result[earlier] != result[later] }
  }

  with_any_clipping(after_changes(steps, suspects), steps).into_list()
}

fn after_changes(steps: [Step], suspects: [Stack]) -> Set<Stack> {
  claim every stack: Stack {
    result.has(stack) == any suspect in suspects { could_make(suspect, steps, stack) }
  }

  done = suspects.map(suspect => follow(steps, suspect))
  slipped = suspects.flat_map(suspect => slips(steps, suspect))
  Set.of(done + slipped)
}

fn slips(steps: [Step], suspect: Stack) -> List<Stack> {
  claim every stack: Stack { result.has(stack) == is_slip(suspect, steps, stack) }

  var found = List.filled_by(steps.size, at => follow(steps[..at] + steps[at + 1..], suspect))

  // In a painting program, a move can undo the clipping.
  if has_move(steps) {
    done = follow(steps, suspect)
    if suspect.order.has(:shadows) { found.push(unclipped(done, :shadows)) }
    if suspect.order.has(:highlights) { found.push(unclipped(done, :highlights)) }
  }

  found
}

// After a move they're told to check the clipping, and may do all of that, or some, or none.
fn with_any_clipping(take stacks: Set<Stack>, steps: [Step]) -> Set<Stack> {
  claim every stack: Stack {
    result.has(stack) == any made in old stacks { could_reclip(made, steps, stack) }
  }

  if has_move(steps) {
    stacks.extend(stacks.map(stack => with_clipping_switched(stack, :shadows)))
    stacks.extend(stacks.map(stack => with_clipping_switched(stack, :highlights)))
  }

  stacks
}

fn has_move(steps: [Step]) -> Bool { steps.any(step => step.change is :move(_, _)) }

fn with_clipping_switched(take stack: Stack, role: Role) -> Stack {
  if stack.order.has(role) {
    stack.settings.set_clipped(role, not stack.settings.is_clipped(role))
  }

  stack
}

fn unclipped(take stack: Stack, role: Role) -> Stack {
  stack.settings.set_clipped(role, false)
  stack
}
