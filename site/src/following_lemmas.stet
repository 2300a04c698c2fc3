// Facts about the definitions in following_spec.stet. Each is proved, so none has to be trusted.
import ./following_spec {
  after_doubt, after_doubts, after_steps, are_remedies, could_act_on, has_same_art, is_mended,
  is_remedy, needs,
}
import ./repair { Repair }
import ./stack { Stack }
import ./verdict { Doubt }

// If its first `count` steps change the line art's mode, they leave any stack with that mode.
pub proof fn line_blend_carries_over(plan: Repair, count: Size, stack: Stack) {
  require count <= plan.steps.size

  spec blend =
    (if count == 0 { plan.start } else { plan.steps[count - 1].after }).settings.line_blend
  claim blend == plan.start.settings.line_blend
    or blend == after_steps(stack, plan.steps[..count]).settings.line_blend

  if count > 0 { line_blend_carries_over(plan, count - 1, stack) }
}

// `could_act_on` goes down the list, but they may take its doubts in any order, or take one twice.
pub proof fn doubts_can_be_taken_in_any_order(stack: Stack, doubts: [Doubt], taken: [Doubt]) {
  require are_remedies(doubts) and every doubt in taken { doubts.has(doubt) }
  claim could_act_on(stack, doubts, after_doubts(stack, taken))

  if taken.last() is some(last) {
    earlier = taken[..taken.size - 1]
    doubts_can_be_taken_in_any_order(stack, doubts, earlier)
    one_more_doubt(stack, doubts, after_doubts(stack, earlier), last)
  }
}

proof fn one_more_doubt(stack: Stack, doubts: [Doubt], after: Stack, doubt: Doubt) {
  require are_remedies(doubts) and doubts.has(doubt) and could_act_on(stack, doubts, after)
  claim could_act_on(stack, doubts, after_doubt(after, doubt))

  (earlier, last) = (doubts[..doubts.size - 1], doubts[doubts.size - 1])
  prove every before: Stack {
    if could_act_on(stack, earlier, before)
        and (after == before or after == after_doubt(before, last)) {
      could_act_on(stack, doubts, after_doubt(after, doubt))
    }
  } by {
    remedies_commute(before, last, doubt)
    if doubt != last { one_more_doubt(stack, earlier, before, doubt) }
  }
}

proof fn remedies_commute(stack: Stack, a: Doubt, b: Doubt) {
  require is_remedy(a) and is_remedy(b)
  claim after_doubt(after_doubt(stack, a), b)
    == if a == b { after_doubt(stack, a) } else { after_doubt(after_doubt(stack, b), a) }
}

pub proof fn doubts_put_right(stack: Stack, doubts: [Doubt]) {
  require are_remedies(doubts)
  require every doubt: Doubt {
    if needs(stack, doubt) { doubts.has(doubt) }
  }

  claim is_mended(stack, after_doubts(stack, doubts))

  remedies_never_undo_each_other(stack, doubts)
  needing_nothing_is_right(after_doubts(stack, doubts))
}

proof fn remedies_never_undo_each_other(stack: Stack, doubts: [Doubt]) {
  require are_remedies(doubts)

  spec after = after_doubts(stack, doubts)
  claim has_same_art(stack, after)
  claim every doubt: Doubt {
    needs(after, doubt) == (needs(stack, doubt) and not doubts.has(doubt))
  }

  if doubts.last() is some(last) {
    earlier = doubts[..doubts.size - 1]
    remedies_never_undo_each_other(stack, earlier)
    a_remedy_meets_one_need(after_doubts(stack, earlier), last)
  }
}

proof fn a_remedy_meets_one_need(stack: Stack, remedy: Doubt) {
  require is_remedy(remedy)

  spec after = after_doubt(stack, remedy)
  claim has_same_art(stack, after)
  claim every doubt: Doubt {
    needs(after, doubt) == (needs(stack, doubt) and doubt != remedy)
  }
}

proof fn needing_nothing_is_right(stack: Stack) {
  require every doubt: Doubt { not needs(stack, doubt) }
  claim stack.is_right()

  prove not needs(stack, :order) and not needs(stack, :setting(:lines_multiply))
  prove not needs(stack, :setting(:light_screen)) and not needs(stack, :setting(:light_clipped))
  prove not needs(stack, :setting(:shadows_multiply))
    and not needs(stack, :setting(:shadows_clipped))
  prove not needs(stack, :setting(:fills_tucked)) and not needs(stack, :setting(:flats_normal))
  prove stack == stack.corrected()
}
