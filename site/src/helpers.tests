import ./order { Order, Role }
import ./stack { Settings, Stack }

pub const usual: List<Role> = [:lines, :shadows, :flats, :background]

pub fn order_of(roles: [Role]) -> Order { Order.of(roles) else panic("That isn't an order.") }

pub fn stack_of(roles: [Role], settings: Settings = Settings {}) -> Stack {
  Stack { order: order_of(roles), settings }
}
