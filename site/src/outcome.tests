import ./advice { instruction, thing_to_check }
import ./colorist { after_checking, after_doing, after_reclipping, after_slipping }
import ./helpers { order_from, spilled, stack_of, usual }
import ./repair { repair }
import ./stack { Effect, Settings }

test "every stack with all the changes made comes before any slip, and growing doesn't trim" {
  short = stack_of(usual, settings: Settings { edge: :short, shadows: spilled })
  over = stack_of(usual, settings: Settings { edge: :over, shadows: spilled })
  expect outcomes(repair(short).steps, [], [short, over]).map(stack => stack.settings) == [
    Settings {},
    Settings { edge: :over },
    Settings { edge: :short },
    Settings { shadows: spilled },
    Settings { edge: :over, shadows: spilled },
  ]
}

test "a move may be left out, or may unclip the shadows or the highlights, and then any mix" {
  stack = stack_of([:highlights, :lines, :shadows, :flats])
  right: List<Role> = [:lines, :highlights, :shadows, :flats]
  stray = Effect { blend: :screen, is_clipped: false }
  expect outcomes(repair(stack).steps, [], [stack]) == [
    stack_of(right),
    stack,
    stack_of(right, settings: Settings { shadows: spilled }),
    stack_of(right, settings: Settings { highlights: stray }),
    Stack { ..stack, settings: Settings { shadows: spilled } },
    stack_of(right, settings: Settings { shadows: spilled, highlights: stray }),
    Stack { ..stack, settings: Settings { highlights: stray } },
    Stack { ..stack, settings: Settings { shadows: spilled, highlights: stray } },
  ]
}

test "a move unclips no layer that she hasn't got" {
  stack = stack_of([:flats, :lines])
  expect outcomes(repair(stack).steps, [], [stack]) == [stack_of([:lines, :flats]), stack]
}

test "any of the doubts may be acted on, and transparent line art keeps its mode" {
  clear = stack_of(usual, settings: Settings { edge: :over })
  halo = stack_of(usual, settings: Settings { edge: :over, paper: :halo })
  doubts: List<Doubt> = [:setting(:lines_multiply), :setting(:fills_tucked)]
  expect outcomes([], doubts, [clear, halo]).map(stack => stack.settings) == [
    clear.settings,
    halo.settings,
    Settings { edge: :over, paper: :halo, line_blend: :multiply },
    Settings {},
    Settings { paper: :halo },
    Settings { paper: :halo, line_blend: :multiply },
  ]
}

const every_doubt: List<Doubt> = [
  :order,
  :setting(:lines_multiply),
  :setting(:light_screen),
  :setting(:light_clipped),
  :setting(:shadows_multiply),
  :setting(:shadows_clipped),
  :setting(:fills_tucked),
  :setting(:flats_normal),
]

test "the outcomes, and their order, agree with someone who goes by the words" (
  roles: List<Role>,
  settings: Settings,
  others: List<(u8, Settings)>,
  in_case_of_paper: Bool,
  listed: List<u8>,
) {
  likeliest = Stack { order: order_from(roles), settings }
  orders = helpers.permutations(likeliest.order.roles)
  suspects = [likeliest]
    + others.map(((pick, mix)) => stack_of(orders[Int(pick) % orders.size], settings: mix))
  steps = repair(likeliest, in_case_of_paper: in_case_of_paper).steps
  instructions = steps.map(instruction)

  var expected = List<Stack>()
  for stack in suspects.map(suspect => after_doing(instructions, suspect))
      + suspects.flat_map(suspect => after_slipping(instructions, suspect)) {
    if not expected.has(stack) { expected.push(stack) }
  }

  // The order of those that come after them is left open.
  doubts = Set.of(listed.map(at => every_doubt[Int(at) % every_doubt.size])).into_list()
  var all = Set<Stack>()
  var waiting = expected.flat_map(stack => after_reclipping(instructions, stack))
  while waiting.pop() is some(file) {
    if all.add(file) {
      waiting += doubts.map(doubt => after_checking(thing_to_check(doubt), file))
    }
  }

  found = outcomes(steps, doubts, suspects)
  expect found[..expected.size] == expected
  expect found.size == all.size and Set.of(found).same_as(all)
}
