// What someone may have once they say that they've made the changes.
import ./following { acted_on, follow, may_upset_clipping, slips, with_clipping }
import ./following_spec { after_doubt, could_act_on, could_end_as, could_make, could_reclip }
import ./order { Role }
import ./repair { Step }
import ./stack { Stack }
import ./verdict { Doubt }

// The likeliest come first: each suspect with every change made, then each one's slips, then all of
// those with other clipping, and then with doubts acted on. A stack that's reached twice keeps its
// first place.
pub fn outcomes(steps: [Step], doubts: [Doubt], suspects: [Stack]) -> List<Stack> {
  claim every stack: Stack {
    result.has(stack) == any suspect in suspects { could_end_as(suspect, steps, doubts, stack) }
  }

  claim every later in 0..result.size {
    every earlier in 0..later { result[earlier] != result[later] }
  }

  checked = with_any_clipping(after_changes(steps, suspects), steps)
  with_any_doubts(checked, doubts).into_list()
}

fn after_changes(steps: [Step], suspects: [Stack]) -> Set<Stack> {
  claim every stack: Stack {
    result.has(stack) == any suspect in suspects { could_make(suspect, steps, stack) }
  }

  done = suspects.map(suspect => follow(steps, suspect))
  slipped = suspects.flat_map(suspect => slips(steps, suspect))
  Set.of(done + slipped)
}

// After a move they're told to check the clipping, and may do all of that, or some, or none.
fn with_any_clipping(take stacks: Set<Stack>, steps: [Step]) -> Set<Stack> {
  claim every stack: Stack {
    result.has(stack) == any made in old stacks { could_reclip(made, steps, stack) }
  }

  if may_upset_clipping(steps) {
    stacks.extend(stacks.map(stack => with_clipping_switched(stack, :shadows)))
    stacks.extend(stacks.map(stack => with_clipping_switched(stack, :highlights)))
  }

  stacks
}

fn with_clipping_switched(stack: Stack, role: Role) -> Stack {
  with_clipping(stack, role, not stack.settings.is_clipped(role))
}

// There can be 256 choices of doubts, so it takes one doubt at a time, over all that it has so far.
fn with_any_doubts(take stacks: Set<Stack>, doubts: [Doubt]) -> Set<Stack> {
  claim every stack: Stack {
    result.has(stack) == any checked in old stacks { could_act_on(checked, doubts, stack) }
  }

  spec first = stacks
  for at, doubt in doubts {
    invariant every stack: Stack {
      stacks.has(stack) == any checked in first { could_act_on(checked, doubts[..at], stack) }
    }

    spec before = stacks
    stacks.extend(stacks.filter_map(stack => acted_on(stack, doubt)))
    prove every stack in before { stacks.has(stack) and stacks.has(after_doubt(stack, doubt)) }
    prove every stack in stacks {
      any earlier in before { stack == earlier or stack == after_doubt(earlier, doubt) }
    }
  }

  stacks
}
