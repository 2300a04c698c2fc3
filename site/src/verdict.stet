// What the page concludes: the repair, and whatever the answers left open.
import ./description { fits }
import ./dial { Dial, Setting }
import ./inquiry { Inquiry }
import ./repair { Repair, Step, changed, repair }
import ./stack { Stack }

// Something that would still need putting right, if their stack is one of the less likely ones.
pub type Doubt = order | setting(Setting)

pub data Verdict { repair: Repair, doubts: List<Doubt> }

pub fn conclude(inquiry: Inquiry) -> Verdict {
  // The repair starts from a stack that fits all that they said, and ends on its correction.
  claim result.repair.start == inquiry.diagnosis()
    and fits(result.repair.start, inquiry.description)
  claim result.repair.end == result.repair.start.corrected()

  plan = repair(inquiry.diagnosis())
  Verdict { doubts: doubts_after(plan.steps, inquiry.suspects), repair: plan }
}

// The suspects are in order of likelihood, so the doubts are too.
fn doubts_after(steps: [Step], suspects: [Stack]) -> List<Doubt> {
  var doubts = List<Doubt>()
  for suspect in suspects {
    var stack = suspect
    for step in steps {
      // The step says either to grow the flats or to trim them, and neither mends the other's
      // fault.
      if step.change == :tuck_fills and stack.settings.edge != step.before.settings.edge {
        continue
      }

      stack = changed(stack, step.change)
    }

    for doubt in faults_of(stack) {
      if not doubts.has(doubt) { doubts.push(doubt) }
    }
  }

  doubts
}

fn faults_of(stack: Stack) -> List<Doubt> {
  goal = stack.corrected()
  var faults: List<Doubt> = if stack.order == goal.order { [] } else { [:order] }
  for dial in Dial.all {
    setting = dial.read(goal.settings)
    if not setting.holds_in(stack.settings) { faults.push(:setting(setting)) }
  }

  faults
}
