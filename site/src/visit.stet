// All that someone has entered. It's kept in the page's address, so that Back, a reload and a link
// sent to a friend all work.
import ./color { Color }
import ./description { Description }
import ./dial { Setting }
import ./inquiry { picks_of }
import ./order { Order, Role }
import ./progress { Progress, replay_rounds }
import ./sign { Sign }
import ./spot { lavender }

// `picks` has a list for each round, and is empty until the questions begin. A pick is none if they
// couldn't tell. `shade` is their shadows' paint. It's kept out of the description, so that nothing
// that narrows down their stack can see it.
pub data Visit { description: Description, shade: Color = lavender, picks: List<List<Sign?>> = [] }

// A visit as the parameters of an address. A list has a dot between its words.
pub data Query {
  layers: Text = "",
  order: Text = "",
  told: Text = "",
  shade: Text = "",
  picks: Text = "",
}

const known = "known"
const unsure = "unsure"
const start = "start"
const changed = "changed"

pub fn Visit.query(self) -> Query {
  Query {
    layers: @description.order.roles.map(role => role.name).join("."),
    order: if @description.is_order_known { known } else { unsure },
    told: @description.told.map(setting => setting.name).join("."),
    shade: if @description.order.has(:shadows) { @shade.hex() } else { "" },
    picks: picks_text(@picks),
  }
}

fn picks_text(picks: [List<Sign?>]) -> Text {
  var text = ""
  for at, list in picks {
    text.add(if at == 0 { start } else { ".{changed}" })
    for pick in list { text.add(".{pick?.name else unsure}") }
  }

  text
}

// An address may have been cut short or edited, so this keeps whatever makes sense.
pub fn Query.visit(self) -> Visit {
  claim if Color.from_hex(@shade) is none or not result.description.order.has(:shadows) {
    result.shade == lavender
  }

  description = read_description(@layers, @order, @told)
    else return Visit { description: Description.usual() }
  shade = if description.order.has(:shadows) { Color.from_hex(@shade) } else { none }
  Visit { description, shade: shade else lavender, picks: read_picks(@picks) }
}

// The questions, tallies and changes follow from the description and the picks alone. So whatever
// an address has for its color, even if that can't be read, they're the same.
pub proof fn the_shade_changes_no_answer(query: Query, shade: Text) {
  spec recolored = Query { ..query, shade }.visit()
  claim recolored.description == query.visit().description
  claim recolored.picks == query.visit().picks
}

fn read_description(layers: Str, certainty: Str, told: Str) -> Description? {
  order = try Order.of(layers.split('.').list().filter_map(word => Role.from_name(word)))
  var description = Description { order, is_order_known: certainty == known }
  for word in told.split('.') {
    setting = Setting.from_name(word) else continue
    if order.has(setting.dial.role) { description.tell(setting.dial, setting) }
  }

  description
}

fn read_picks(text: Str) -> List<List<Sign?>> {
  words = text.split('.').list()
  if words.first() != start { return [] }
  var picks: List<List<Sign?>> = [[]]
  for word in words[1..] {
    if word == changed {
      picks.push([])
      continue
    }

    sign = Sign.from_name(word)
    if sign is none and word != unsure { break }
    picks[picks.size - 1].push(sign)
  }

  picks
}

// Replays just the picks that `progress` hasn't had. It's none unless the visit began as that did.
pub fn Visit.resume(self, progress: Progress) -> Progress? {
  claim if result is some(resumed) { resumed.inquiry.description == @description }

  if progress.inquiry.description != @description { return none }
  unfinished = try @picks.strip_prefix(progress.picks_before(progress.round_number()))
  new_picks = try (try unfinished.first()).strip_prefix(picks_of(progress.inquiry.answers))
  replay_rounds(progress, [new_picks.list()] + unfinished[1..])
}
