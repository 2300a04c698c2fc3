import ./helpers { every_layer_set, longest_in_order, order_from, permutations, stack_of, usual }
import ./stack { Effect, Settings }

test "a stack with nothing wrong needs no changes" {
  expect repair(stack_of(usual)).changes() == []
}

test "fringes and spilled shadows take two changes" {
  settings = Settings { edge: :short, shadows: Effect { blend: :multiply, is_clipped: false } }
  expect repair(stack_of(usual, settings: settings)).changes() == [:tuck_fills, :clip(:shadows)]
}

test "one layer out of place takes one move" {
  expect repair(stack_of([:shadows, :flats, :background, :lines])).changes()
    == [:move(:lines, none)]
  expect repair(stack_of([:background, :lines, :shadows, :flats])).changes()
    == [:move(:background, :flats)]
  expect repair(stack_of([:lines, :flats, :shadows, :background])).changes()
    == [:move(:shadows, :lines)]
}

test "a white halo is multiplied away, and not erased" {
  plan = repair(stack_of(usual, settings: Settings { paper: :halo }))
  expect plan.changes() == [:set_blend(:lines, :multiply)]
  expect plan.end.settings.paper == :halo
}

test "the changes lead to the corrected stack, in the fewest moves" (
  roles: List<Role>,
  settings: Settings,
) {
  start = Stack { order: order_from(roles), settings }
  changes = repair(start).changes()
  var stack = start
  for change in changes { stack = changed(stack, change) }
  expect stack == start.corrected()
  expect repair(stack).changes() == []

  moves = changes.count(change => change is :move(_, _))
  expect moves == start.order.roles.size - longest_in_order(start.order.roles)
}

test "every order of the layers is put right in the fewest moves" {
  for roles in every_layer_set().flat_map(permutations) {
    expect repair(stack_of(roles)).steps.size == roles.size - longest_in_order(roles)
  }
}

test "in case of paper, Multiply goes straight after the moves, and the other changes are the same" (
  roles: List<Role>,
  settings: Settings,
) {
  stack = Stack { order: order_from(roles), settings }
  multiply = Change.set_blend(:lines, :multiply)
  var expected = repair(stack).changes().filter(change => change != multiply)
  if settings.line_blend != :multiply {
    expected.insert(expected.count(change => change is :move(_, _)), multiply)
  }

  expect repair(stack, in_case_of_paper: true).changes() == expected
}
