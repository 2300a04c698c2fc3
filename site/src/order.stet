// Which layers a picture has, and the order that they're stacked in.

// The cases are in the order that they belong in, from the top of the stack down.
pub table Role | title: Str   | noun: Str {
  lines        | "Line art"   | "line art"
  highlights   | "Highlights" | "highlights"
  shadows      | "Shadows"    | "shadows"
  flats        | "Flats"      | "flats"
  background   | "Background" | "background"
}

// The layers from the top down, as a layers panel lists them. Other files can't write `roles`, so
// nothing can leave a stack without its line art, or with a layer in it twice.
pub type Order { pub readonly roles: List<Role> }
  claim @roles.has(:lines) and @roles.has(:flats)
  claim every later in 0..@roles.size {
    every earlier in 0..later { @roles[earlier] != @roles[later] }
  }

pub fn Order.of(roles: [Role]) -> Order? {
  spec has_repeat = any later in 0..roles.size { roles[..later].has(roles[later]) }
  claim (result is none) == (has_repeat or not roles.has(:lines) or not roles.has(:flats))
  claim if result is some(order) { order.roles == roles }

  if not roles.has(:lines) or not roles.has(:flats) { return none }
  for later in 0..roles.size {
    if roles[..later].has(roles[later]) { return none }
  }

  Order { roles }
}

pub fn Order.has(self, role: Role) -> Bool { @roles.has(role) }

// It's false if either layer is missing.
pub fn Order.is_above(self, upper: Role, lower: Role) -> Bool {
  claim result == any at, role in @roles { role == lower and @roles[..at].has(upper) }

  at = @roles.find(lower) else return false
  @roles[..at].has(upper)
}

// The same layers, in the order that they belong in.
pub fn Order.corrected(self) -> Order {
  claim is_permutation(result.roles, @roles)
  claim every i in 1..result.roles.size { Int(result.roles[i - 1]) < Int(result.roles[i]) }

  Order { roles: (copy @roles).sorted_by(role => Int(role)) }
}

// Every order that the same layers could be in.
pub fn Order.rearrangements(self) -> List<Order> {
  claim every order in result { is_permutation(order.roles, @roles) }
  claim every order: Order {
    if is_permutation(order.roles, @roles) { result.has(order) }
  }

  // This makes every list of the right length, and keeps those that have each layer once.
  var lists: List<List<Role>> = [[]]
  for depth in 0..@roles.size {
    invariant every order: Order {
      if is_permutation(order.roles, @roles) { lists.has(order.roles[..depth]) }
    }

    lists = with_one_more(lists, @roles)
    prove every order: Order {
      if is_permutation(order.roles, @roles) { lists.has(order.roles[..depth + 1]) }
    } by {
      prove if is_permutation(order.roles, @roles) {
        @roles.has(order.roles[depth])
          and order.roles[..depth + 1] == order.roles[..depth] + [order.roles[depth]]
      }
    }
  }

  right = @corrected()
  orders = lists.filter_map(roles => Order.of(roles))
  prove every order: Order {
    if is_permutation(order.roles, @roles) { orders.has(order) and order.corrected() == right }
  } by {
    prove if is_permutation(order.roles, @roles) {
      order.roles[..@roles.size] == order.roles and lists.has(order.roles)
    }

    prove Order.of(order.roles) == order
    prove if is_permutation(order.roles, @roles) { order.corrected() == right }
  }

  orders.filter(order => order.corrected() == right)
}

fn with_one_more(lists: [List<Role>], roles: [Role]) -> List<List<Role>> {
  claim every list in lists {
    every role in roles { result.has(list + [role]) }
  }

  lists.flat_map(list => roles.map(role => list + [role]))
}

// Drags `role` to just under the layer `under`, or to the very top if that's none.
pub fn Order.moved(self, role: Role, under: Role?) -> Order {
  spec can_move = @has(role) and under != role and (if under is some(above) { @has(above) })
  claim is_permutation(result.roles, @roles)
  claim if not can_move { result == self }
  claim if can_move and under is none { result.roles[0] == role }
  claim if can_move and under is some(above) {
    any i in 1..result.roles.size { result.roles[i - 1] == above and result.roles[i] == role }
  }

  // The other layers stay in the order that they were in.
  claim without(result.roles, role) == without(@roles, role)

  from = @roles.find(role) else return self
  var roles = copy @roles
  _ = roles.remove(from)
  to = if under is some(above) { (roles.find(above) else return self) + 1 } else { 0 }
  spec others = roles
  roles.insert(to, role)
  proof without_ignores(@roles, others, from, role)
  proof without_ignores(roles, others, to, role)
  Order { roles }
}

pub spec fn without(roles: [Role], role: Role) -> [Role] { roles.filter(other => other != role) }

proof fn without_ignores(roles: [Role], others: [Role], at: Int, role: Role) {
  require 0 <= at < roles.size and roles[at] == role and others == roles[..at] + roles[at + 1..]
  claim without(roles, role) == without(others, role)
}
