// What becomes of a stack when someone follows the page's advice. The page runs none of this: it's
// what the claims in verdict.stet and outcome.stet are measured against.
import ./dial { Setting }
import ./repair { Repair, Step, changed }
import ./stack { Stack }
import ./verdict { Doubt }

pub spec fn is_mended(before: Stack, after: Stack) -> Bool {
  after.is_right() and has_same_art(before, after)
}

pub spec fn has_same_art(before: Stack, after: Stack) -> Bool {
  is_permutation(after.order.roles, before.order.roles)
    and after.settings.paper == before.settings.paper
}

// What someone with this stack has once they've done as each step's words say.
pub spec fn after_steps(stack: Stack, steps: [Step]) -> Stack {
  claim has_same_art(stack, result)

  step = steps.last() else return stack
  so_far = after_steps(stack, steps[..steps.size - 1])
  match (step.change, step.before.settings.edge, so_far.settings.edge) {
    (:tuck_fills, :short, :short) | (:tuck_fills, :over, :over) => changed(so_far, :tuck_fills)
    (:tuck_fills, _, _) => so_far
    else => changed(so_far, step.change)
  }
}

// Whether someone could have `after` once they've followed the steps, with one slip at most, done
// whatever they like about the clipping reminder, and acted on whichever doubts they like.
pub spec fn could_end_as(stack: Stack, steps: [Step], doubts: [Doubt], after: Stack) -> Bool {
  claim if result and are_remedies(doubts) { has_same_art(stack, after) }

  any made: Stack {
    could_make(stack, steps, made) and any checked: Stack {
      could_reclip(made, steps, checked) and could_act_on(checked, doubts, after)
    }
  }
}

pub spec fn could_make(stack: Stack, steps: [Step], after: Stack) -> Bool {
  after == after_steps(stack, steps) or is_slip(stack, steps, after)
}

// A slip is a step that's left out, or else clipping that's lost to a move.
pub spec fn is_slip(stack: Stack, steps: [Step], after: Stack) -> Bool {
  done = after_steps(stack, steps)
  (any at in 0..steps.size { after == after_steps(stack, steps[..at] + steps[at + 1..]) })
    or (has_move(steps) and any lost in [Setting.shadows_unclipped, Setting.light_unclipped] {
      stack.order.has(lost.dial.role)
        and after == Stack { ..done, settings: lost.applied_to(done.settings) }
    })
}

// The reminder comes with any move. Whichever of the shadows and the highlights they have may then
// end up clipped or not.
pub spec fn could_reclip(stack: Stack, steps: [Step], after: Stack) -> Bool {
  var settings = stack.settings
  if has_move(steps) and stack.order.has(:shadows) {
    settings.shadows.is_clipped = after.settings.shadows.is_clipped
  }

  if has_move(steps) and stack.order.has(:highlights) {
    settings.highlights.is_clipped = after.settings.highlights.is_clipped
  }

  after == Stack { ..stack, settings }
}

spec fn has_move(steps: [Step]) -> Bool {
  any step in steps { step.change is :move(_, _) }
}

// Whether white paper has come up from under the flats, and is left on Normal to hide them.
pub spec fn is_whited_out(before: Stack, after: Stack) -> Bool {
  after.settings.paper == :white
    and after.settings.line_blend == :normal
    and before.order.is_above(:flats, :lines)
    and after.order.is_above(:lines, :flats)
}

// If its first `count` steps change the line art's mode, they leave any stack with that mode.
pub proof fn line_blend_carries_over(plan: Repair, count: Size, stack: Stack) {
  require count <= plan.steps.size

  spec blend =
    (if count == 0 { plan.start } else { plan.steps[count - 1].after }).settings.line_blend
  claim blend == plan.start.settings.line_blend
    or blend == after_steps(stack, plan.steps[..count]).settings.line_blend

  if count > 0 { line_blend_carries_over(plan, count - 1, stack) }
}

// The same as `after_steps`, for each line of "If it still looks wrong".
pub spec fn after_doubts(stack: Stack, doubts: [Doubt]) -> Stack {
  doubt = doubts.last() else return stack
  after_doubt(after_doubts(stack, doubts[..doubts.size - 1]), doubt)
}

// Whether someone could have `after` once they've acted on each of the doubts, or passed it over.
pub spec fn could_act_on(stack: Stack, doubts: [Doubt], after: Stack) -> Bool {
  claim if result and are_remedies(doubts) { has_same_art(stack, after) }
  claim if after == stack { result }

  doubt = doubts.last() else return after == stack
  any before: Stack {
    could_act_on(stack, doubts[..doubts.size - 1], before)
      and (after == before or after == after_doubt(before, doubt))
  }
}

pub spec fn after_doubt(stack: Stack, doubt: Doubt) -> Stack {
  match doubt {
    :order => Stack { ..stack, order: stack.order.corrected() }
    :setting(:lines_multiply) if stack.settings.paper == :clear => stack
    :setting(setting) => Stack { ..stack, settings: setting.applied_to(stack.settings) }
  }
}

// Whether the doubt asks for something that a right stack has.
spec fn is_remedy(doubt: Doubt) -> Bool {
  doubt is :order | :setting(
    :lines_multiply | :light_screen | :light_clipped | :shadows_multiply | :shadows_clipped
      | :fills_tucked | :flats_normal
  )
}

pub spec fn are_remedies(doubts: [Doubt]) -> Bool {
  every doubt in doubts { is_remedy(doubt) }
}

// Whether doing as the doubt says would mend a fault of this stack.
pub spec fn needs(stack: Stack, doubt: Doubt) -> Bool {
  is_remedy(doubt) and match doubt {
    :order => stack.order != stack.order.corrected()
    :setting(:lines_multiply) if stack.settings.paper == :clear => false
    :setting(setting) => stack.order.has(setting.dial.role) and not setting.holds_in(stack.settings)
  }
}

// `could_act_on` goes down the list, but they may take its doubts in any order, or take one twice.
pub proof fn doubts_can_be_taken_in_any_order(stack: Stack, doubts: [Doubt], taken: [Doubt]) {
  require are_remedies(doubts) and every doubt in taken { doubts.has(doubt) }
  claim could_act_on(stack, doubts, after_doubts(stack, taken))

  if taken.last() is some(last) {
    earlier = taken[..taken.size - 1]
    doubts_can_be_taken_in_any_order(stack, doubts, earlier)
    one_more_doubt(stack, doubts, after_doubts(stack, earlier), last)
  }
}

proof fn one_more_doubt(stack: Stack, doubts: [Doubt], after: Stack, doubt: Doubt) {
  require are_remedies(doubts) and doubts.has(doubt) and could_act_on(stack, doubts, after)
  claim could_act_on(stack, doubts, after_doubt(after, doubt))

  (earlier, last) = (doubts[..doubts.size - 1], doubts[doubts.size - 1])
  prove every before: Stack {
    if could_act_on(stack, earlier, before)
        and (after == before or after == after_doubt(before, last)) {
      could_act_on(stack, doubts, after_doubt(after, doubt))
    }
  } by {
    remedies_commute(before, last, doubt)
    if doubt != last { one_more_doubt(stack, earlier, before, doubt) }
  }
}

proof fn remedies_commute(stack: Stack, a: Doubt, b: Doubt) {
  require is_remedy(a) and is_remedy(b)
  claim after_doubt(after_doubt(stack, a), b)
    == if a == b { after_doubt(stack, a) } else { after_doubt(after_doubt(stack, b), a) }
}

pub proof fn doubts_put_right(stack: Stack, doubts: [Doubt]) {
  require are_remedies(doubts)
  require every doubt: Doubt {
    if needs(stack, doubt) { doubts.has(doubt) }
  }

  claim is_mended(stack, after_doubts(stack, doubts))

  remedies_never_undo_each_other(stack, doubts)
  needing_nothing_is_right(after_doubts(stack, doubts))
}

proof fn remedies_never_undo_each_other(stack: Stack, doubts: [Doubt]) {
  require are_remedies(doubts)

  spec after = after_doubts(stack, doubts)
  claim has_same_art(stack, after)
  claim every doubt: Doubt {
    needs(after, doubt) == (needs(stack, doubt) and not doubts.has(doubt))
  }

  if doubts.last() is some(last) {
    earlier = doubts[..doubts.size - 1]
    remedies_never_undo_each_other(stack, earlier)
    a_remedy_meets_one_need(after_doubts(stack, earlier), last)
  }
}

proof fn a_remedy_meets_one_need(stack: Stack, remedy: Doubt) {
  require is_remedy(remedy)

  spec after = after_doubt(stack, remedy)
  claim has_same_art(stack, after)
  claim every doubt: Doubt {
    needs(after, doubt) == (needs(stack, doubt) and doubt != remedy)
  }
}

proof fn needing_nothing_is_right(stack: Stack) {
  require every doubt: Doubt { not needs(stack, doubt) }
  claim stack.is_right()

  prove not needs(stack, :order) and not needs(stack, :setting(:lines_multiply))
  prove not needs(stack, :setting(:light_screen)) and not needs(stack, :setting(:light_clipped))
  prove not needs(stack, :setting(:shadows_multiply))
    and not needs(stack, :setting(:shadows_clipped))
  prove not needs(stack, :setting(:fills_tucked)) and not needs(stack, :setting(:flats_normal))
  prove stack == stack.corrected()
}
