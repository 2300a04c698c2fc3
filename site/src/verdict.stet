// What the page concludes: the repair, and whatever the answers left open.
import ./description { fits }
import ./dial { Dial, Setting }
import ./following { after_doubts, after_steps, doubts_put_right, is_mended, is_whited_out, needs }
import ./inquiry { Inquiry }
import ./repair { Repair, Step, changed, repair }
import ./stack { Stack }

// Something that would still need putting right, if their stack is one of the less likely ones.
pub type Doubt = order | setting(Setting)

pub data Verdict { repair: Repair, doubts: List<Doubt> }

pub fn conclude(inquiry: Inquiry) -> Verdict {
  // The repair starts from a stack that fits all that they said, and ends on its correction.
  claim result.repair.start == inquiry.diagnosis()
    and fits(result.repair.start, inquiry.description)
  claim result.repair.end == result.repair.start.corrected()

  // Whichever of the suspects is theirs, the changes and then the doubts put it right. It keeps its
  // layers, and its line art as it was drawn.
  claim every suspect in inquiry.suspects {
    is_mended(suspect, after_doubts(after_steps(suspect, result.repair.steps), result.doubts))
  }

  // The changes alone never white out their colors, unless the repair starts on Multiply.
  claim result.repair.start.settings.line_blend == :multiply or every suspect in inquiry.suspects {
    not is_whited_out(suspect, after_steps(suspect, result.repair.steps))
  }

  // No doubt is listed for nothing.
  claim every doubt in result.doubts {
    any suspect in inquiry.suspects { needs(after_steps(suspect, result.repair.steps), doubt) }
  }

  plan = repair(inquiry.diagnosis())
  doubts = doubts_after(plan.steps, inquiry.suspects)
  prove every suspect in inquiry.suspects {
    is_mended(suspect, after_doubts(after_steps(suspect, plan.steps), doubts))
  } by {
    doubts_put_right(after_steps(suspect, plan.steps), doubts)
  }

  Verdict { doubts, repair: plan }
}

// The suspects are in order of likelihood, so the doubts are too.
fn doubts_after(steps: [Step], suspects: [Stack]) -> List<Doubt> {
  claim every doubt: Doubt {
    result.has(doubt) == any suspect in suspects { needs(after_steps(suspect, steps), doubt) }
  }

  var doubts = List<Doubt>()
  for suspect in suspects {
    var stack = suspect
    for i, step in steps {
      invariant stack == after_steps(suspect, steps[..i])

      // The step says either to grow the flats or to trim them, and neither mends the other's
      // fault.
      if step.change == :tuck_fills and stack.settings.edge != step.before.settings.edge {
        continue
      }

      stack = changed(stack, step.change)
    }

    spec before = doubts
    faults = faults_of(stack)
    for i, doubt in faults {
      invariant every other: Doubt {
        doubts.has(other) == (before.has(other) or faults[..i].has(other))
      }

      if not doubts.has(doubt) { doubts.push(doubt) }
    }
  }

  doubts
}

fn faults_of(stack: Stack) -> List<Doubt> {
  claim every doubt: Doubt { result.has(doubt) == needs(stack, doubt) }

  goal = stack.corrected()
  var faults: List<Doubt> = if stack.order == goal.order { [] } else { [:order] }
  for at, dial in Dial.all {
    invariant faults.has(:order) == needs(stack, :order)
    invariant every setting: Setting {
      faults.has(:setting(setting)) == (Int(setting.dial) < at and needs(stack, :setting(setting)))
    }

    setting = dial.read(goal.settings)
    if not setting.holds_in(stack.settings) { faults.push(:setting(setting)) }
  }

  faults
}
