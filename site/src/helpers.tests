import ./order { Order, Role }
import ./sign { Sign }
import ./stack { Effect, Settings, Stack }

pub const usual: List<Role> = [:lines, :shadows, :flats, :background]

// Shadows that aren't clipped.
pub const spilled = Effect { blend: :multiply, is_clipped: false }

// The picks of the spec's colorist, who has pale fringes and shadows that spill.
pub const her_signs: List<Sign?> = [:complete, :fringe, :spilling, :darker, :gaps, :spilling]

pub fn order_of(roles: [Role]) -> Order { Order.of(roles) else panic("That isn't an order.") }

pub fn stack_of(roles: [Role], settings: Settings = Settings {}) -> Stack {
  Stack { order: order_of(roles), settings }
}

// Makes an order from any list, by dropping repeats and adding the layers that it has to have.
pub fn order_from(roles: [Role]) -> Order {
  var kept = List<Role>()
  for role in roles + [Role.lines, Role.flats] {
    if not kept.has(role) { kept.push(role) }
  }

  order_of(kept)
}

// The line art and the flats, with each choice of the other three layers.
pub fn every_layer_set() -> List<List<Role>> {
  var sets: List<List<Role>> = [Role.all]
  for extra in [Role.highlights, Role.shadows, Role.background] {
    sets += sets.map(roles => roles.filter(role => role != extra))
  }

  sets
}

pub fn permutations(roles: [Role]) -> List<List<Role>> {
  if roles.is_empty() { return [[]] }
  roles.flat_map(top => permutations(roles.filter(role => role != top)).map(rest => [top] + rest))
}

// The longest run of layers, not always neighbors, that are already in the right order.
pub fn longest_in_order(roles: [Role]) -> Int {
  var ending_at = List<Int>()
  for i, role in roles {
    var best = 1
    for j in 0..i {
      if Int(roles[j]) < Int(role) { best = max(best, ending_at[j] + 1) }
    }

    ending_at.push(best)
  }

  ending_at.max() else 0
}
