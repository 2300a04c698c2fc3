import ./description { Description }
import ./dial { Setting }
import ./helpers { her_signs, order_from, order_of, stack_of, usual }
import ./inquiry { replay }
import ./inquiry_helpers { answered_truly }
import ./order { Role }
import ./sign { Topic }
import ./spot { Picture }
import ./stack { Effect, Settings }

test "short fills can hide a halo or a wrong order, so those stay in doubt" {
  verdict = conclude(replay(Inquiry(Description.usual()), her_signs))
  expect verdict.repair.changes() == [:tuck_fills, :clip(:shadows)]
  expect verdict.doubts == [:setting(:lines_multiply), :order]
}

test "nothing is in doubt once the order and the paper are known" {
  description = Description { order: order_of(usual), is_order_known: true, told: [:lines_clear] }
  verdict = conclude(replay(Inquiry(description), her_signs))
  expect verdict.repair.changes() == [:tuck_fills, :clip(:shadows)]
  expect verdict.doubts == []
}

test "with no answers, only what was told is repaired, with Multiply in case of paper" {
  description = Description { order: order_of([:flats, :lines]), is_order_known: true }
  verdict = conclude(Inquiry(description))
  expect verdict.repair.changes() == [:move(:lines, none), :set_blend(:lines, :multiply)]
  expect verdict.doubts == [:setting(:fills_tucked), :setting(:flats_normal)]
}

// The verdict on an order that she gave, before any answer.
fn verdict_on(roles: [Role], told: List<Setting>) -> Verdict {
  conclude(Inquiry(Description { order: order_of(roles), is_order_known: true, told }))
}

test "Multiply comes straight after the moves, even if it's the flats that go under the paper" {
  expect verdict_on([:flats, :lines, :shadows], [:shadows_unclipped]).repair.changes()
    == [:move(:flats, :shadows), :set_blend(:lines, :multiply), :clip(:shadows)]
}

test "no step is added for a halo, or for paper that was over the flats already" {
  expect verdict_on([:shadows, :lines, :flats], []).repair.changes() == [:move(:lines, none)]

  // The background shows through, which rules out paper but not a halo.
  real = stack_of([:flats, :lines, :background])
  inquiry = answered_truly(
    Inquiry(Description { order: real.order, is_order_known: true }),
    real,
    skipped: :edges,
  )
  expect inquiry.suspects.has(Stack { ..real, settings: Settings { paper: :halo } })
  expect conclude(inquiry).repair.changes() == [:move(:lines, none)]
  expect conclude(inquiry).doubts.has(:setting(:lines_multiply))
}

test "if the likeliest line art is on Multiply already, paper is left to the doubts" {
  description = Description { order: order_of([:lines, :shadows, :flats]) }
  inquiry = replay(Inquiry(description), [none, none, none, :darker, :gaps, :unseen])
  verdict = conclude(inquiry)
  expect inquiry.next_question() is none
  expect verdict.repair.start.settings.line_blend == :multiply
  expect inquiry.suspects.any(suspect => would_white_out(verdict.repair.steps, suspect))
  expect verdict.repair == repair(inquiry.diagnosis())
  expect verdict.doubts.has(:setting(:lines_multiply))
}

// This looks only at the picture, so it doesn't share a mistake in `corrected`.
test "whatever was wrong, the repaired picture shows no sign of trouble" (
  roles: List<Role>,
  settings: Settings,
) {
  order = order_from(roles)
  after = Picture { stack: repair(Stack { order, settings }).end }
  expect Topic.whole.sign_in(after) == if order.has(:background) { :complete } else { :on_white }
  expect Topic.edges.sign_in(after) == :clean
  if order.has(:shadows) {
    expect (Topic.shadow_reach.sign_in(after), Topic.shadow_tone.sign_in(after))
      == (:contained, :darker)
  }

  if order.has(:highlights) {
    expect (Topic.light_reach.sign_in(after), Topic.light_tone.sign_in(after))
      == (:contained, :lighter)
  }
}

test "growing the flats isn't counted on to mend flats that may run over" {
  description = Description { order: order_of([:lines, :flats, :background]) }
  inquiry = replay(Inquiry(description), [some(:on_white), none, none, none])
  expect inquiry.next_question() is none
  expect inquiry.diagnosis().settings.edge == :short
  expect inquiry.suspects.any(stack => stack.settings.edge == :over)
  expect conclude(inquiry).doubts.has(:setting(:fills_tucked))
}

test "with no order given, two layers out of place are both found and moved" {
  real = stack_of([:background, :shadows, :flats, :lines])
  inquiry = answered_truly(Inquiry(Description.usual()), real)
  var stack = copy real
  for change in conclude(inquiry).repair.changes() { stack = changed(stack, change) }

  // At the very bottom, a scan would have looked the same.
  expect inquiry.suspects.has(Stack { ..real, settings: Settings { paper: :white } })
  expect stack == stack_of(usual, settings: Settings { line_blend: :multiply })
}

test "a scan that's under the flats isn't moved over them and left on Normal" {
  real = stack_of([:flats, :lines, :background], settings: Settings { paper: :white })
  inquiry = answered_truly(Inquiry(Description { order: real.order, is_order_known: true }), real)
  expect conclude(inquiry).repair.changes() == [:move(:lines, none), :set_blend(:lines, :multiply)]
}

test "a question that wasn't worth asking at first is asked once a later answer makes it matter" {
  settings = Settings {
    paper: :halo,
    flat_blend: :multiply,
    highlights: Effect { blend: :multiply, is_clipped: false },
  }

  real = stack_of([:flats, :lines, :highlights, :shadows, :background], settings: settings)
  verdict = conclude(answered_truly(Inquiry(Description { order: order_of(Role.all) }), real))
  var stack = copy real
  for change in verdict.repair.changes() { stack = changed(stack, change) }
  expect stack.order.roles == Role.all
}
