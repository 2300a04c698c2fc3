// The changes that turn a stack into the corrected one.
import ./order { Role }
import ./stack { Blend, Stack }

// Everything that the page can ask someone to do. There's no case that merges or deletes a layer.
pub type Change = move(role: Role, under: Role?) | set_blend(Role, Blend) | clip(Role) | tuck_fills

pub fn changed(stack: Stack, change: Change) -> Stack {
  // Whatever the change, every layer is still a layer of its own, and the line art isn't repainted.
  claim is_permutation(result.order.roles, stack.order.roles)
  claim result.order.has(:lines) and result.settings.paper == stack.settings.paper

  // It does what it says, and nothing else.
  spec was = stack.settings
  spec now = result.settings
  claim result.order
    == if change is :move(role, under) { stack.order.moved(role, under) } else { stack.order }
  claim every role: Role {
    now.blend(role)
      == if change is :set_blend(target, blend) and target == role and role != :background {
        blend
      } else {
        was.blend(role)
      }
  }

  claim every role in [Role.shadows, Role.highlights] {
    now.is_clipped(role) == (was.is_clipped(role) or change == :clip(role))
  }

  claim now.edge == if change == :tuck_fills { :tucked } else { was.edge }

  var after = copy stack
  match change {
    :move(role, under) => after.order = stack.order.moved(role, under)
    :set_blend(role, blend) => after.settings.set_blend(role, blend)
    :clip(role) => after.settings.set_clipped(role, true)
    :tuck_fills => after.settings.edge = :tucked
  }

  after
}

pub data Step { before: Stack, change: Change, after: Stack }

// A list of changes, which leads from `start` to `end`.
pub type Repair {
  pub readonly start: Stack,
  pub readonly steps: List<Step>,
  pub readonly end: Stack,
}
  // Each step begins where the last one ended.
  claim if @steps.is_empty() {
    @end == @start
  } else {
    @steps[0].before == @start and @steps[@steps.size - 1].after == @end
  }
  claim every i in 1..@steps.size { @steps[i].before == @steps[i - 1].after }
  // Each step does just what its change says, and none is for nothing.
  claim every step in @steps {
    step.after == changed(step.before, step.change) and step.after != step.before
  }
  // The line art comes through every step as a layer of its own, as it was drawn.
  claim @end.settings.paper == @start.settings.paper
  claim every step in @steps {
    step.after.order.has(:lines) and step.after.settings.paper == @start.settings.paper
  }

pub fn Repair.changes(self) -> List<Change> { @steps.map(step => step.change) }

// Adds the change, unless it would make no difference.
fn Repair.make(edit self, change: Change) {
  claim @start == old @start and @end == changed(old @end, change)
  claim every step in @steps {
    (old @steps).has(step) or (step.change == change and step.after == @end)
  }

  after = changed(@end, change)
  if after == @end { return }
  @steps.push(Step { before: @end, change, after })
  @end = after
}

// With `in_case_of_paper`, even transparent line art is set to Multiply.
pub fn repair(stack: Stack, in_case_of_paper: Bool = false) -> Repair {
  claim result.start == stack
  claim result.end
    == if in_case_of_paper {
      changed(stack.corrected(), :set_blend(:lines, :multiply))
    } else {
      stack.corrected()
    }

  // A layer clips to whatever is below it, so "clip it to the flats" has to wait until they are.
  claim every step in result.steps {
    if step.change is :clip(role) { clips_to_flats(step.after, role) }
  }

  goal = stack.corrected().settings
  var plan = shortest_reordering(stack)
  plan.make(:set_blend(:lines, if in_case_of_paper { :multiply } else { goal.line_blend }))
  plan.make(:set_blend(:flats, goal.flat_blend))
  plan.make(:tuck_fills)
  prove every step in plan.steps { step.change is not :clip(_) }
  prove plan.end.order == stack.order.corrected() and plan.end.order == plan.end.order.corrected()
  if stack.order.has(:shadows) {
    plan.make(:clip(:shadows))
    prove clips_to_flats(plan.end, :shadows)
    plan.make(:set_blend(:shadows, goal.shadows.blend))
  }

  if stack.order.has(:highlights) {
    plan.make(:clip(:highlights))
    prove clips_to_flats(plan.end, :highlights)
    plan.make(:set_blend(:highlights, goal.highlights.blend))
  }

  plan
}

// In the right order, only the shadows can be between the flats and a layer that's clipped to them.
spec fn clips_to_flats(stack: Stack, role: Role) -> Bool {
  stack.order == stack.order.corrected()
    and (role is :shadows | :highlights and stack.order.has(role))
    and (stack.settings.shadows.is_clipped or not stack.order.has(:shadows))
}

// Moving every layer always works, but one or two moves usually do. So this tries each set of
// layers to move, and keeps the shortest plan that arrives.
fn shortest_reordering(stack: Stack) -> Repair {
  spec sorted = Stack { ..stack, order: stack.order.corrected() }
  claim result.start == stack and result.end == sorted
  claim every step in result.steps { step.change is :move(_, _) }

  plans = subsets(stack.order.corrected().roles).map(movers => reordering(stack, movers))
  arrived = plans.filter(plan => plan.end.order == stack.order.corrected())
  arrived.min_by(plan => plan.steps.size) else reordering(stack, stack.order.roles)
}

// Works down the corrected order, putting each of `movers` under the layer that belongs above it.
fn reordering(stack: Stack, movers: [Role]) -> Repair {
  spec moves_all = every role in stack.order.roles { movers.has(role) }
  claim result.start == stack and result.end.settings == stack.settings
  claim if moves_all { result.end.order == stack.order.corrected() }
  claim every step in result.steps { step.change is :move(_, _) }

  goal = stack.order.corrected().roles
  var plan = Repair { start: stack, steps: [], end: stack }
  for i, role in goal {
    invariant is_permutation(plan.end.order.roles, goal)
    invariant if moves_all { plan.end.order.roles[..i] == goal[..i] }

    if movers.has(role) {
      plan.make(:move(role, if i > 0 { goal[i - 1] } else { none }))
    }
  }

  plan
}

// Subsets of the earlier roles come first, so a tie is settled by moving the upper layer.
fn subsets(roles: [Role]) -> List<List<Role>> {
  var found: List<List<Role>> = [[]]
  for role in roles { found += found.map(subset => subset + [role]) }
  found
}
