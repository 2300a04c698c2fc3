// All that someone has entered. It's kept in the page's address, so that Back, a reload and a link
// sent to a friend all work.
import ./description { Description }
import ./dial { Setting }
import ./inquiry { Inquiry }
import ./order { Order, Role }
import ./progress { replay }
import ./sign { Sign }

// `picks` is none until the questions begin, and a pick is none if they couldn't tell.
pub data Visit { description: Description, picks: List<Sign?>? = none }

// A visit as the parameters of an address. A list has a dot between its words.
pub data Query { layers: Text = "", order: Text = "", told: Text = "", picks: Text = "" }

const known = "known"
const unsure = "unsure"
const start = "start"

pub fn Visit.query(self) -> Query {
  Query {
    layers: @description.order.roles.map(role => role.name).join("."),
    order: if @description.is_order_known { known } else { unsure },
    told: @description.told.map(setting => setting.name).join("."),
    picks: if @picks is some(picks) { picks_text(picks) } else { "" },
  }
}

fn picks_text(picks: [Sign?]) -> Text {
  var text: Text = start
  for pick in picks { text.add(".{pick?.name else unsure}") }
  text
}

// An address may have been cut short or edited, so this keeps whatever makes sense.
pub fn Query.visit(self) -> Visit {
  roles = @layers.split('.').list().filter_map(word => Role.from_name(word))
  order = Order.of(roles) else return Visit { description: Description.usual() }
  var description = Description { order, is_order_known: @order == known }
  for word in @told.split('.') {
    setting = Setting.from_name(word) else continue
    if order.has(setting.dial.role) { description.tell(setting.dial, setting) }
  }

  Visit { description, picks: read_picks(@picks) }
}

fn read_picks(text: Str) -> List<Sign?>? {
  words = text.split('.').list()
  if words.first() != start { return none }
  var picks = List<Sign?>()
  for word in words[1..] {
    sign = Sign.from_name(word)
    if sign is none and word != unsure { break }
    picks.push(sign)
  }

  picks
}

// Replays just the picks that `earlier` hasn't had. It's none unless the visit began as that did.
pub fn Visit.resume(self, earlier: Inquiry) -> Inquiry? {
  claim if result is some(inquiry) { inquiry.description == @description }

  picks = try @picks
  taken = earlier.answers.map(answer => answer.sign)
  if earlier.description != @description or not picks.starts_with(taken) { return none }
  replay(earlier, picks[taken.size..])
}
