// What someone may have once they say that they've made the changes.
import ./following { after_steps, could_end_as, is_slip }
import ./order { Role }
import ./repair { Step }
import ./stack { Stack }
import ./verdict { follow }

// The likeliest come first: each suspect with every change made, and then each one's slips. A stack
// that's reached twice keeps its first place.
pub fn outcomes(steps: [Step], suspects: [Stack]) -> List<Stack> {
  claim every stack: Stack {
    result.has(stack) == any suspect in suspects { could_end_as(suspect, steps, stack) }
  }

  claim every later in 0..result.size {
    every earlier in 0..later { result[earlier] != result[later] }
  }

  var found = Set<Stack>()
  for suspect in suspects { found.add(follow(steps, suspect)) }
  for suspect in suspects { found.extend(slips(steps, suspect)) }
  found.into_list()
}

fn slips(steps: [Step], suspect: Stack) -> List<Stack> {
  claim every stack: Stack { result.has(stack) == is_slip(suspect, steps, stack) }

  var found = List<Stack>()
  for at in 0..steps.size { found.push(follow(steps[..at] + steps[at + 1..], suspect)) }
  if not steps.any(step => step.change is :move(_, _)) { return found }

  // In a painting program, a move can undo the clipping.
  for role in [Role.shadows, Role.highlights] {
    if not suspect.order.has(role) { continue }
    var unclipped = follow(steps, suspect)
    unclipped.settings.set_clipped(role, false)
    found.push(unclipped)
  }

  found
}
