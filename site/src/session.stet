// The page's state, all of which follows from its address.
import router
import ./color { Color }
import ./description { Description }
import ./dial { Dial, Setting }
import ./inquiry { picks_of }
import ./order { Order, Role }
import ./progress { Progress, replay_rounds }
import ./sign { Sign }
import ./verdict { conclude }
import ./visit { Query, Visit }

live visit = Query {
  layers: router.query("layers") else "",
  order: router.query("order") else "",
  told: router.query("told") else "",
  shade: router.query("shade") else "",
  picks: router.query("picks") else "",
}.visit()

pub live description = @visit.description
pub live shade = @visit.shade
pub live has_started = not @visit.picks.is_empty()

// This is apart from `progress` so that the candidates are only worked out once.
live opening = Progress(@description)

// Replaying every pick can take seconds with five layers, so a new pick carries on from here.
var before_pick: Progress? = none
live resumed = if @before_pick is some(earlier) { @visit.resume(earlier) } else { none }

pub live progress = @resumed else replay_rounds(@opening, @visit.picks)
pub live inquiry = @progress.inquiry
pub live question = @inquiry.next_question()
pub live verdict = conclude(@inquiry)

// These are the picks that were taken, which may be fewer than an edited address has.
live picks = @progress.picks()

fn address_of(visit: Visit) -> Href {
  query = visit.query()
  "?layers={query.layers}&order={query.order}&told={query.told}&shade={query.shade}&picks={query.picks}"
}

// Filling in the form takes the present address's place, so Back doesn't retrace each click.
fn describe(change: fn(edit Description)) {
  var edited = @description
  change(edit edited)
  router.replace(address_of(Visit { description: edited, shade: @shade }))
}

pub fn set_layer(role: Role, is_present: Bool) { describe(it => it.set_layer(role, is_present)) }

pub fn tell(dial: Dial, setting: Setting?) { describe(it => it.tell(dial, setting)) }

pub fn set_order(order: Order) { describe(it => it.set_order(order)) }

pub fn forget_order() { describe(it => it.forget_order()) }

pub fn set_shade(color: Color) {
  router.replace(address_of(Visit { description: @description, shade: color }))
}

pub fn start() { go_to([[]]) }

pub fn start_over() {
  router.push(address_of(Visit { description: Description.usual() }))
}

pub fn edit_layers() {
  router.push(address_of(Visit { description: @description, shade: @shade }))
}

pub fn pick(sign: Sign?) {
  var picked = @picks
  picked[picked.size - 1].push(sign)
  carry_on_to(picked)
}

pub fn go_on() { carry_on_to(@picks + [[]]) }

fn carry_on_to(take picked: List<List<Sign?>>) {
  @before_pick = @progress
  go_to(picked)
}

// Goes back to the screen that followed the first `count` answers of that round, and forgets all
// that came after it.
pub fn reopen(round_number: Int, count: Size) {
  kept = picks_of(@progress.answers_in(round_number)[..count])
  go_to(@progress.picks_before(round_number) + [kept])
}

// Before a round's first screen comes the last round's fix, or else the form.
pub fn go_back() {
  (round_number, count) = (@progress.round_number(), @inquiry.answers.size)
  if count == 0 {
    go_to(@progress.picks_before(round_number))
  } else {
    reopen(round_number, count - 1)
  }
}

fn go_to(take picked: List<List<Sign?>>) {
  router.push(address_of(Visit { description: @description, shade: @shade, picks: picked }))
}
