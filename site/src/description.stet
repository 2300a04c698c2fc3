// What someone has said about their layers, and the stacks that could be theirs.
import ./dial { Dial, Setting }
import ./order { Order, Role }
import ./stack { Settings, Stack }

const misplaced_layer_rarity = 3

// A dial that isn't in `told` is one that they aren't sure of.
pub data Description { order: Order, is_order_known: Bool = false, told: List<Setting> = [] }

pub fn Description.usual() -> Description {
  Description { order: Order.of([:lines, :shadows, :flats, :background]) else panic("It's valid.") }
}

pub fn Description.setting(self, dial: Dial) -> Setting? {
  @told.first_where(setting => setting.dial == dial and @order.has(dial.role))
}

pub fn Description.tell(edit self, dial: Dial, setting: Setting?) {
  @told.retain(other => other.dial != dial)
  if setting is some(known) { @told.push(known) }
}

// The line art and the flats can't be taken out. A layer that's added goes where it belongs.
pub fn Description.set_layer(edit self, role: Role, is_present: Bool) {
  if is_present == @order.has(role) { return }
  var roles = @order.roles.filter(other => other != role)
  if is_present {
    roles.insert(roles.find_where(other => Int(other) > Int(role)) else roles.size, role)
  }

  @order = Order.of(roles) else return
  @told.retain(setting => setting.dial.role != role)
}

pub fn Description.set_order(edit self, take order: Order) {
  (@order, @is_order_known) = (order, true)
}

// An order that isn't known is listed as it should be.
pub fn Description.forget_order(edit self) {
  (@order, @is_order_known) = (@order.corrected(), false)
}

// The stack that they'd have if everything that they aren't sure of were right.
pub fn Description.assumed(self) -> Stack {
  var settings = Settings {}
  for dial in Dial.all {
    if @setting(dial) is some(setting) { settings = setting.applied_to(settings) }
  }

  Stack { order: @order, settings }
}

// Whether the stack agrees with everything that was said.
pub spec fn fits(stack: Stack, description: Description) -> Bool {
  is_permutation(stack.order.roles, description.order.roles)
    and (stack.order == description.order or not description.is_order_known)
    and every dial: Dial {
      if description.setting(dial) is some(setting) { setting.holds_in(stack.settings) }
    }
}

// The stacks that fit, with the likeliest first.
pub fn Description.candidates(self) -> List<Stack> {
  claim every stack in result { fits(stack, self) }

  orders = @possible_orders()
  var ranked = List<(Int, Stack)>()
  for (rarity, settings) in every_mix(@order) {
    invariant every entry in ranked { fits(entry.1, self) }

    if not @allows(settings) { continue }
    for i, order in orders {
      ranked.push(
        (rarity + if i == 0 { 0 } else { misplaced_layer_rarity }, Stack { order, settings })
      )
    }
  }

  ranked.sort_by(((rarity, _)) => rarity)
  ranked.map(((_, stack)) => stack)
}

fn Description.allows(self, settings: Settings) -> Bool {
  Dial.all.all(dial => @setting(dial).map(setting => setting.holds_in(settings)) else true)
}

// If the order isn't known, these are the right one and then each with one layer out of place.
fn Description.possible_orders(self) -> List<Order> {
  claim every order in result { is_permutation(order.roles, @order.roles) }
  claim if @is_order_known { result == [@order] }

  if @is_order_known { return [@order] }
  right = @order.corrected()
  places: List<Role?> = [none] + right.roles.map(role => some(role))
  var orders: List<Order> = [right]
  for role in reverse right.roles {
    for under in places {
      order = right.moved(role, under)
      if not orders.has(order) { orders.push(order) }
    }
  }

  orders
}

// Every way to set the dials of these layers, and how rare each way is.
fn every_mix(order: Order) -> List<(Int, Settings)> {
  var mixes: List<(Int, Settings)> = [(0, Settings {})]
  for dial in Dial.all {
    if not order.has(dial.role) { continue }
    mixes = dial.options().flat_map(option => {
      mixes.map(((rarity, settings)) => (rarity + option.rarity, option.applied_to(settings)))
    })
  }

  mixes
}
