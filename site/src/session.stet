// The page's state, all of which follows from its address.
import router
import ./description { Description }
import ./dial { Dial, Setting }
import ./order { Order, Role }
import ./visit { Query, Visit }

live visit = Query {
  layers: router.query("layers") else "",
  order: router.query("order") else "",
  told: router.query("told") else "",
  picks: router.query("picks") else "",
}.visit()

pub live description = @visit.description

fn address_of(visit: Visit) -> Href {
  query = visit.query()
  "?layers={query.layers}&order={query.order}&told={query.told}&picks={query.picks}"
}

// Filling in the form takes the present address's place, so Back doesn't retrace each click.
fn describe(change: fn(edit Description)) {
  var edited = @description
  change(edit edited)
  router.replace(address_of(Visit { description: edited }))
}

pub fn set_layer(role: Role, is_present: Bool) { describe(it => it.set_layer(role, is_present)) }

pub fn tell(dial: Dial, setting: Setting?) { describe(it => it.tell(dial, setting)) }

pub fn set_order(order: Order) { describe(it => it.set_order(order)) }

pub fn forget_order() { describe(it => it.forget_order()) }
