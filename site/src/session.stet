// The page's state, all of which follows from its address.
import router
import ./description { Description }
import ./dial { Dial, Setting }
import ./inquiry { Inquiry }
import ./order { Order, Role }
import ./progress { replay }
import ./sign { Sign }
import ./verdict { conclude }
import ./visit { Query, Visit }

live visit = Query {
  layers: router.query("layers") else "",
  order: router.query("order") else "",
  told: router.query("told") else "",
  picks: router.query("picks") else "",
}.visit()

pub live description = @visit.description
pub live has_started = @visit.picks is not none

// This is apart from `inquiry` so that the candidates are only worked out once.
live opening = Inquiry(@description)

// Replaying every pick can take seconds with five layers, so a new pick carries on from here.
var before_pick: Inquiry? = none
live resumed = if @before_pick is some(earlier) { @visit.resume(earlier) } else { none }

pub live inquiry = @resumed else replay(@opening, @visit.picks else [])
pub live question = @inquiry.next_question()
pub live verdict = conclude(@inquiry)

// These are the picks that were taken, which may be fewer than an edited address has.
live picks = @inquiry.answers.map(answer => answer.sign)

fn address_of(visit: Visit) -> Href {
  query = visit.query()
  "?layers={query.layers}&order={query.order}&told={query.told}&picks={query.picks}"
}

// Filling in the form takes the present address's place, so Back doesn't retrace each click.
fn describe(change: fn(edit Description)) {
  var edited = @description
  change(edit edited)
  router.replace(address_of(Visit { description: edited }))
}

pub fn set_layer(role: Role, is_present: Bool) { describe(it => it.set_layer(role, is_present)) }

pub fn tell(dial: Dial, setting: Setting?) { describe(it => it.tell(dial, setting)) }

pub fn set_order(order: Order) { describe(it => it.set_order(order)) }

pub fn forget_order() { describe(it => it.forget_order()) }

pub fn start() { go_to([]) }

pub fn start_over() {
  router.push(address_of(Visit { description: Description.usual() }))
}

pub fn edit_layers() { router.push(address_of(Visit { description: @description })) }

pub fn pick(sign: Sign?) {
  signs = @picks + [sign]
  @before_pick = @inquiry
  go_to(signs)
}

// Goes back to the question at this position, and forgets the answers from there on.
pub fn reopen(position: Size) { go_to(@picks[..position]) }

pub fn go_back() {
  if @picks.is_empty() { edit_layers() } else { reopen(@picks.size - 1) }
}

fn go_to(take signs: List<Sign?>) {
  router.push(address_of(Visit { description: @description, picks: signs }))
}
