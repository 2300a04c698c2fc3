// What the page concludes: the repair, and whatever the answers left open.
import ./dial { Dial, Setting }
import ./following { follow }
import ./following_lemmas { doubts_put_right, line_blend_carries_over }
import ./following_spec { after_doubts, after_steps, is_mended, is_whited_out, needs }
import ./inquiry { Answer, Inquiry }
import ./repair { Repair, Step, changed, repair }
import ./stack { Stack }

// Something that would still need putting right, if their stack is one of the less likely ones.
pub type Doubt = order | setting(Setting)

pub data Verdict { repair: Repair, doubts: List<Doubt> }

pub fn conclude(inquiry: Inquiry) -> Verdict {
  // The repair starts from one of the candidates, and ends on a right one.
  claim result.repair.start == inquiry.diagnosis()
    and inquiry.candidates.value.has(result.repair.start)
  claim result.repair.end.is_right()

  // It's that stack's own repair, with Multiply added just if the moves could white out a suspect.
  spec usual = repair(inquiry.diagnosis())
  spec is_risky = any suspect in inquiry.suspects {
    is_whited_out(suspect, after_steps(suspect, usual.steps))
  }

  claim if is_risky {
    result.repair.end == changed(usual.end, :set_blend(:lines, :multiply))
  } else {
    result.repair == usual
  }

  // Whichever of the suspects is theirs, the changes and then the doubts put it right. It keeps its
  // layers, and its line art as it was drawn.
  claim every suspect in inquiry.suspects {
    is_mended(suspect, after_doubts(after_steps(suspect, result.repair.steps), result.doubts))
  }

  // The changes alone never white out their colors, unless the repair starts on Multiply.
  claim result.repair.start.settings.line_blend == :multiply or every suspect in inquiry.suspects {
    not is_whited_out(suspect, after_steps(suspect, result.repair.steps))
  }

  // No doubt is listed for nothing.
  claim every doubt in result.doubts {
    any suspect in inquiry.suspects { needs(after_steps(suspect, result.repair.steps), doubt) }
  }

  var plan = repair(inquiry.diagnosis())
  if inquiry.suspects.any(suspect => would_white_out(plan.steps, suspect)) {
    plan = repair(inquiry.diagnosis(), in_case_of_paper: true)
    prove every suspect in inquiry.suspects {
      plan.start.settings.line_blend == :multiply
        or after_steps(suspect, plan.steps).settings.line_blend == :multiply
    } by {
      line_blend_carries_over(plan, plan.steps.size, suspect)
    }
  }

  doubts = doubts_after(plan.steps, inquiry.suspects)
  prove every suspect in inquiry.suspects {
    is_mended(suspect, after_doubts(after_steps(suspect, plan.steps), doubts))
  } by {
    doubts_put_right(after_steps(suspect, plan.steps), doubts)
  }

  Verdict { doubts, repair: plan }
}

// How a round ends. It's inconclusive if there may be nothing to change only because a question was
// skipped.
pub type Ending = changes(count: Int) | no_changes | inconclusive

pub fn Verdict.ending(self, answers: [Answer]) -> Ending {
  if not @repair.steps.is_empty() { return :changes(@repair.steps.size) }
  was_any_skipped = answers.any(answer => answer.sign is none)
  if was_any_skipped and not @doubts.is_empty() { :inconclusive } else { :no_changes }
}

fn would_white_out(steps: [Step], suspect: Stack) -> Bool {
  claim result == is_whited_out(suspect, after_steps(suspect, steps))

  if suspect.settings.paper != :white or suspect.order.is_above(:lines, :flats) { return false }
  after = follow(steps, suspect)
  after.settings.line_blend == :normal and after.order.is_above(:lines, :flats)
}

// The suspects are in order of likelihood, so the doubts are too.
fn doubts_after(steps: [Step], suspects: [Stack]) -> List<Doubt> {
  claim every doubt: Doubt {
    result.has(doubt) == any suspect in suspects { needs(after_steps(suspect, steps), doubt) }
  }

  var doubts = List<Doubt>()
  for suspect in suspects {
    spec before = doubts
    faults = faults_of(follow(steps, suspect))
    for i, doubt in faults {
      invariant every other: Doubt {
        doubts.has(other) == (before.has(other) or faults[..i].has(other))
      }

      if not doubts.has(doubt) { doubts.push(doubt) }
    }
  }

  doubts
}

fn faults_of(stack: Stack) -> List<Doubt> {
  claim every doubt: Doubt { result.has(doubt) == needs(stack, doubt) }

  goal = stack.corrected()
  var faults: List<Doubt> = if stack.order == goal.order { [] } else { [:order] }
  for at, dial in Dial.all {
    invariant faults.has(:order) == needs(stack, :order)
    invariant every setting: Setting {
      faults.has(:setting(setting)) == (Int(setting.dial) < at and needs(stack, :setting(setting)))
    }

    setting = dial.read(goal.settings)
    if not setting.holds_in(stack.settings) { faults.push(:setting(setting)) }
  }

  faults
}
