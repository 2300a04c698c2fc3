// What it means to follow the page's advice. The claims about following, verdicts, outcomes and
// rounds are measured against these definitions, so a reader has to agree with them. The page runs
// none of them, and they're kept apart from following.stet so that the two can't share a slip.
import ./dial { Setting }
import ./repair { Step, changed }
import ./stack { Stack }
import ./verdict { Doubt }

pub spec fn is_mended(before: Stack, after: Stack) -> Bool {
  after.is_right() and has_same_art(before, after)
}

pub spec fn has_same_art(before: Stack, after: Stack) -> Bool {
  is_permutation(after.order.roles, before.order.roles)
    and after.settings.paper == before.settings.paper
}

// What someone with this stack has once they've done as each step's words say.
pub spec fn after_steps(stack: Stack, steps: [Step]) -> Stack {
  claim has_same_art(stack, result)

  step = steps.last() else return stack
  so_far = after_steps(stack, steps[..steps.size - 1])
  match (step.change, step.before.settings.edge, so_far.settings.edge) {
    (:tuck_fills, :short, :short) | (:tuck_fills, :over, :over) => changed(so_far, :tuck_fills)
    (:tuck_fills, _, _) => so_far
    else => changed(so_far, step.change)
  }
}

// Whether someone could have `after` once they've followed the steps, with one slip at most, done
// whatever they like about the clipping reminder, and acted on whichever doubts they like.
pub spec fn could_end_as(stack: Stack, steps: [Step], doubts: [Doubt], after: Stack) -> Bool {
  claim if result and are_remedies(doubts) { has_same_art(stack, after) }

  any made: Stack {
    could_make(stack, steps, made) and any checked: Stack {
      could_reclip(made, steps, checked) and could_act_on(checked, doubts, after)
    }
  }
}

pub spec fn could_make(stack: Stack, steps: [Step], after: Stack) -> Bool {
  after == after_steps(stack, steps) or is_slip(stack, steps, after)
}

// A slip is a step that's left out, or else clipping that's lost to a move.
pub spec fn is_slip(stack: Stack, steps: [Step], after: Stack) -> Bool {
  done = after_steps(stack, steps)
  (any at in 0..steps.size { after == after_steps(stack, steps[..at] + steps[at + 1..]) })
    or (has_move(steps) and any lost in [Setting.shadows_unclipped, Setting.light_unclipped] {
      stack.order.has(lost.dial.role)
        and after == Stack { ..done, settings: lost.applied_to(done.settings) }
    })
}

// The reminder comes with any move. Whichever of the shadows and the highlights they have may then
// end up clipped or not.
pub spec fn could_reclip(stack: Stack, steps: [Step], after: Stack) -> Bool {
  var settings = stack.settings
  if has_move(steps) and stack.order.has(:shadows) {
    settings.shadows.is_clipped = after.settings.shadows.is_clipped
  }

  if has_move(steps) and stack.order.has(:highlights) {
    settings.highlights.is_clipped = after.settings.highlights.is_clipped
  }

  after == Stack { ..stack, settings }
}

pub spec fn has_move(steps: [Step]) -> Bool {
  any step in steps { step.change is :move(_, _) }
}

// Whether white paper has come up from under the flats, and is left on Normal to hide them.
pub spec fn is_whited_out(before: Stack, after: Stack) -> Bool {
  after.settings.paper == :white
    and after.settings.line_blend == :normal
    and before.order.is_above(:flats, :lines)
    and after.order.is_above(:lines, :flats)
}

// The same as `after_steps`, for each line of "If it still looks wrong".
pub spec fn after_doubts(stack: Stack, doubts: [Doubt]) -> Stack {
  doubt = doubts.last() else return stack
  after_doubt(after_doubts(stack, doubts[..doubts.size - 1]), doubt)
}

// Whether someone could have `after` once they've acted on each of the doubts, or passed it over.
pub spec fn could_act_on(stack: Stack, doubts: [Doubt], after: Stack) -> Bool {
  claim if result and are_remedies(doubts) { has_same_art(stack, after) }
  claim if after == stack { result }

  doubt = doubts.last() else return after == stack
  any before: Stack {
    could_act_on(stack, doubts[..doubts.size - 1], before)
      and (after == before or after == after_doubt(before, doubt))
  }
}

pub spec fn after_doubt(stack: Stack, doubt: Doubt) -> Stack {
  match doubt {
    :order => Stack { ..stack, order: stack.order.corrected() }
    :setting(:lines_multiply) if stack.settings.paper == :clear => stack
    :setting(setting) => Stack { ..stack, settings: setting.applied_to(stack.settings) }
  }
}

// Whether the doubt asks for something that a right stack has.
pub spec fn is_remedy(doubt: Doubt) -> Bool {
  doubt is :order | :setting(
    :lines_multiply | :light_screen | :light_clipped | :shadows_multiply | :shadows_clipped
      | :fills_tucked | :flats_normal
  )
}

pub spec fn are_remedies(doubts: [Doubt]) -> Bool {
  every doubt in doubts { is_remedy(doubt) }
}

// Whether doing as the doubt says would mend a fault of this stack.
pub spec fn needs(stack: Stack, doubt: Doubt) -> Bool {
  is_remedy(doubt) and match doubt {
    :order => stack.order != stack.order.corrected()
    :setting(:lines_multiply) if stack.settings.paper == :clear => false
    :setting(setting) => stack.order.has(setting.dial.role) and not setting.holds_in(stack.settings)
  }
}
