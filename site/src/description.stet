// What someone has said about their layers, and the stacks that could be theirs.
import ./dial { Dial, Setting }
import ./order { Order, Role, without }
import ./repair { repair }
import ./stack { Effect, Settings, Stack }

const misplaced_layer_rarity = 3

// `order` has the form's rows, and only says which layers there are unless `is_order_known`. A dial
// that isn't in `told` is one that they aren't sure of.
pub data Description { order: Order, is_order_known: Bool = false, told: List<Setting> = [] }

pub fn Description.usual() -> Description {
  Description { order: Order.of([:lines, :shadows, :flats, :background]) else panic("It's valid.") }
}

pub fn Description.setting(self, dial: Dial) -> Setting? {
  @told.first_where(setting => setting.dial == dial and @order.has(dial.role))
}

pub fn Description.tell(edit self, dial: Dial, setting: Setting?) {
  // `fits` goes by `setting`, so this is what ties it to what was said.
  spec is_for_dial = if setting is some(known) { known.dial == dial }
  claim if is_for_dial and @order.has(dial.role) { @setting(dial) == setting }
  claim every other: Dial {
    if is_for_dial and other != dial { @setting(other) == (old self).setting(other) }
  }

  claim @order == old @order and @is_order_known == old @is_order_known

  @told.retain(other => other.dial != dial)
  if setting is some(known) { @told.push(known) }
}

// The line art and the flats can't be taken out. A layer that's added goes where it belongs, which
// may not be where they have it, so the order is no longer known.
pub fn Description.set_layer(edit self, role: Role, is_present: Bool) {
  // An order that's taken as their word never has a layer in a place that they didn't give it.
  claim if @is_order_known {
    old @is_order_known
      and (@order == old @order or @order.roles == without(old @order.roles, role))
  }

  claim if not is_present { @is_order_known == old @is_order_known }

  if is_present == @order.has(role) { return }
  var roles = @order.roles.filter(other => other != role)
  if is_present {
    roles.insert(roles.find_where(other => Int(other) > Int(role)) else roles.size, role)
  }

  @order = Order.of(roles) else return
  if is_present { @forget_order() }
  @told.retain(setting => setting.dial.role != role)
}

pub fn Description.set_order(edit self, take order: Order) {
  (@order, @is_order_known) = (order, true)
}

pub fn Description.forget_order(edit self) { @is_order_known = false }

// Away from the form, an order that isn't known is listed as it should be.
pub fn Description.listed_order(self) -> Order {
  if @is_order_known { @order } else { @order.corrected() }
}

// The form's rows as a stack, with the usual setting wherever they aren't sure.
pub fn Description.assumed(self) -> Stack {
  var settings = Settings {}
  for dial in Dial.all {
    if @setting(dial) is some(setting) { settings = setting.applied_to(settings) }
  }

  Stack { order: @order, settings }
}

// Whether the stack agrees with everything that was said.
pub spec fn fits(stack: Stack, description: Description) -> Bool {
  is_permutation(stack.order.roles, description.order.roles)
    and (stack.order == description.order or not description.is_order_known)
    and every dial: Dial {
      if description.setting(dial) is some(setting) { setting.holds_in(stack.settings) }
    }
}

// Whether the form could describe these settings. It has no Screen for the line art or the flats,
// and nothing to set on a layer that isn't there.
pub spec fn can_be_told(settings: Settings, order: Order) -> Bool {
  settings.line_blend != :screen
    and settings.flat_blend != :screen
    and (order.has(:shadows) or settings.shadows == Settings {}.shadows)
    and (order.has(:highlights) or settings.highlights == Settings {}.highlights)
}

// Whether the page has to reckon with this stack.
pub spec fn could_be(stack: Stack, description: Description) -> Bool {
  fits(stack, description) and can_be_told(stack.settings, description.order)
}

// The stacks that fit, with the likeliest first.
pub fn Description.candidates(self) -> List<Stack> {
  claim every stack in result { fits(stack, self) }
  claim every stack: Stack {
    if could_be(stack, self) { result.has(stack) }
  }

  orders = @possible_orders()
  moves = orders.map(order => repair(Stack { order }).steps.size)
  var ranked = List<(Int, Stack)>()
  mixes = every_mix(@order)
  for at, settings in mixes {
    invariant every entry in ranked { fits(entry.1, self) }
    invariant every mix in mixes[..at] {
      every order in orders {
        if @allows(mix) {
          any entry in ranked { entry.1 == Stack { order, settings: mix } }
        }
      }
    }

    if not @allows(settings) { continue }
    rarity = rarity_of(settings)
    spec before = ranked
    for i, order in orders {
      invariant every entry in before { ranked.has(entry) }
      invariant every done in orders[..i] {
        any entry in ranked { entry.1 == Stack { order: done, settings } }
      }

      ranked.push((rarity + misplaced_layer_rarity * moves[i], Stack { order, settings }))
    }
  }

  prove every stack: Stack {
    if could_be(stack, self) {
      orders.has(stack.order) and mixes.has(stack.settings) and @allows(stack.settings)
    }
  }

  prove every stack: Stack {
    if could_be(stack, self) {
      any entry in ranked { entry.1 == stack }
    }
  }

  ranked.sort_by(((rarity, _)) => rarity)
  ranked.map(((_, stack)) => stack)
}

fn Description.allows(self, settings: Settings) -> Bool {
  claim result == every dial: Dial {
    if @setting(dial) is some(setting) { setting.holds_in(settings) }
  }

  Dial.all.all(dial => @setting(dial).map(setting => setting.holds_in(settings)) else true)
}

// The right order comes first, unless they've given theirs.
fn Description.possible_orders(self) -> List<Order> {
  claim every order in result { is_permutation(order.roles, @order.roles) }
  claim if @is_order_known { result == [@order] }
  claim every order: Order {
    if not @is_order_known and is_permutation(order.roles, @order.roles) { result.has(order) }
  }

  if @is_order_known { [@order] } else { @order.corrected().rearrangements() }
}

fn rarity_of(settings: Settings) -> Int {
  claim 0 <= result <= 100

  Setting.all.sum(setting => if setting.holds_in(settings) { setting.rarity } else { 0 })
}

// Every way to set the dials of these layers.
fn every_mix(order: Order) -> List<Settings> {
  claim every settings: Settings {
    if can_be_told(settings, order) { result.has(settings) }
  }

  var mixes: List<Settings> = [Settings {}]
  for at, dial in Dial.all {
    invariant every settings: Settings {
      if can_be_told(settings, order) { mixes.has(first_dials(settings, at)) }
    }

    if not order.has(dial.role) { continue }
    spec before = mixes
    mixes = with_each_option(dial, mixes)
    prove every settings: Settings {
      if can_be_told(settings, order) { mixes.has(first_dials(settings, at + 1)) }
    } by {
      one_more_dial(settings, dial)
    }
  }

  mixes
}

fn with_each_option(dial: Dial, mixes: [Settings]) -> List<Settings> {
  claim every option: Setting {
    every mix in mixes { option.dial != dial or result.has(option.applied_to(mix)) }
  }

  dial.options().flat_map(option => mixes.map(settings => option.applied_to(settings)))
}

// The first `count` dials as `settings` has them, and the rest as they should be.
spec fn first_dials(settings: Settings, count: Int) -> Settings {
  right = Settings {}
  Settings {
    paper: (if count > Int(Dial.paper) { settings } else { right }).paper,
    line_blend: (if count > Int(Dial.line_blend) { settings } else { right }).line_blend,
    highlights: Effect {
      blend: (if count > Int(Dial.light_blend) { settings } else { right }).highlights.blend,
      is_clipped: (if count > Int(Dial.light_clip) {
        settings
      } else {
        right
      }).highlights.is_clipped,
    },
    shadows: Effect {
      blend: (if count > Int(Dial.shadow_blend) { settings } else { right }).shadows.blend,
      is_clipped: (if count > Int(Dial.shadow_clip) { settings } else { right }).shadows.is_clipped,
    },
    edge: (if count > Int(Dial.edge) { settings } else { right }).edge,
    flat_blend: (if count > Int(Dial.flat_blend) { settings } else { right }).flat_blend,
  }
}

proof fn one_more_dial(settings: Settings, dial: Dial) {
  claim settings.line_blend == :screen or settings.flat_blend == :screen or any option: Setting {
    option.dial == dial
      and option.applied_to(first_dials(settings, Int(dial)))
        == first_dials(settings, Int(dial) + 1)
  }
}
