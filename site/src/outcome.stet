// What someone may have once they say that they've made the changes.
import ./following { after_steps, could_end_as, is_slip }
import ./order { Role }
import ./repair { Step }
import ./stack { Stack }
import ./verdict { follow }

// The likeliest come first: each suspect with every change made, and then each one's slips. A stack
// that's reached twice keeps its first place.
pub fn outcomes(steps: [Step], suspects: [Stack]) -> List<Stack> {
  claim every stack: Stack {
    result.has(stack) == any suspect in suspects { could_end_as(suspect, steps, stack) }
  }

  claim every later in 0..result.size {
    every earlier in 0..later { result[earlier] != result[later] }
  }

  done = suspects.map(suspect => follow(steps, suspect))
  slipped = suspects.flat_map(suspect => slips(steps, suspect))
  Set.of(done + slipped).into_list()
}

fn slips(steps: [Step], suspect: Stack) -> List<Stack> {
  claim every stack: Stack { result.has(stack) == is_slip(suspect, steps, stack) }

  var found = List.filled_by(steps.size, at => follow(steps[..at] + steps[at + 1..], suspect))

  // In a painting program, a move can undo the clipping.
  if steps.any(step => step.change is :move(_, _)) {
    done = follow(steps, suspect)
    if suspect.order.has(:shadows) { found.push(unclipped(done, :shadows)) }
    if suspect.order.has(:highlights) { found.push(unclipped(done, :highlights)) }
  }

  found
}

fn unclipped(take stack: Stack, role: Role) -> Stack {
  stack.settings.set_clipped(role, false)
  stack
}
