import ./helpers { every_layer_set, longest_in_order, order_of, permutations, stack_of, usual }

test "with nothing known, every mix is tried in every order" {
  stacks = Description.usual().candidates()

  // There are 3 × 2 for the lines, the shadows and the flats, and 4 × 3 × 2 orders.
  expect stacks.size == 216 * 24
  expect Set.of(stacks).size == stacks.size
  expect stacks[0] == stack_of(usual)
}

test "what's known is never varied" {
  upside_down: List<Role> = [:background, :flats, :shadows, :lines]
  var description = Description.usual()
  description.set_order(order_of(upside_down))
  description.tell(:shadow_blend, :shadows_screen)
  description.tell(:paper, :lines_on_white)

  stacks = description.candidates()
  expect stacks.size == 2 * 2 * 6
  for stack in stacks {
    expect stack.order.roles == upside_down
    expect (stack.settings.shadows.blend, stack.settings.paper) == (:screen, :white)
  }
}

test "a second answer replaces the first, and Not sure takes it back" {
  var description = Description.usual()
  description.tell(:shadow_blend, :shadows_screen)
  description.tell(:shadow_blend, :shadows_normal)
  expect description.told == [:shadows_normal]
  description.tell(:shadow_blend, none)
  expect description == Description.usual()
}

test "a layer is added where it belongs, and takes its settings with it when it goes" {
  var description = Description.usual()
  description.set_layer(:highlights, true)
  expect description.order.roles == Role.all
  description.tell(:light_clip, :light_unclipped)
  description.set_layer(:highlights, false)
  expect description == Description.usual()
}

test "the line art and the flats can't be taken out" {
  var description = Description.usual()
  description.set_layer(:lines, false)
  description.set_layer(:flats, false)
  expect description == Description.usual()
}

test "some stack fits any description" (roles: List<Role>, told: List<Setting>) {
  order = helpers.order_from(roles)
  expect not Description { order, is_order_known: true, told }.candidates().is_empty()
}

test "an unknown order is tried in every way" {
  for roles in every_layer_set() {
    tried = Description { order: order_of(roles) }.candidates().map(stack => copy stack.order.roles)
    expect Set.of(tried) == Set.of(permutations(roles))
  }
}

test "the candidates come in order of how rare their mistakes are" {
  rarities = Description { order: order_of(Role.all) }.candidates().map(stack => {
    misplaced = Role.all.size - longest_in_order(stack.order.roles)
    misplaced * misplaced_layer_rarity + Dial.all.sum(dial => dial.read(stack.settings).rarity)
  })

  expect rarities == rarities.sorted()
}

// The questions and the fix follow from the candidates, and ties between those go by their places.
test "unless the order is known, the rows' order changes neither the candidates nor their ranks" (
  roles: List<Role>,
  told: List<Setting>,
) {
  set_time_limit(120s)
  rows = helpers.order_from(roles)
  expect Description { order: rows, told }.candidates()
    == Description { order: rows.corrected(), told }.candidates()
}
