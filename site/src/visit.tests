import ./color { rgb }
import ./helpers { order_from, order_of }

test "a visit is written in words" {
  description = Description {
    order: order_of([:flats, :lines]),
    is_order_known: true,
    told: [:lines_clear, :flats_normal],
  }

  expect Visit { description, picks: [[some(:lines_buried), none]] }.query() == Query {
    layers: "flats.lines",
    order: "known",
    told: "lines_clear.flats_normal",
    picks: "start.lines_buried.unsure",
  }
}

test "each later round starts with a word of its own" {
  visit = Visit { description: Description.usual(), picks: [[some(:gaps)], [none], [], []] }
  expect visit.query().picks == "start.gaps.changed.unsure.changed.changed"
}

test "a visit reads back the same" (
  roles: List<Role>,
  is_order_known: Bool,
  told: List<Setting>,
  shade: Color,
  picks: List<List<Sign?>>,
) {
  var description = Description { order: order_from(roles), is_order_known }
  for setting in told {
    if description.order.has(setting.dial.role) { description.tell(setting.dial, setting) }
  }

  kept = if description.order.has(:shadows) { shade } else { lavender }
  expect Visit { description, shade, picks }.query().visit()
    == Visit { description, shade: kept, picks }
}

test "a color that can't be read gives lavender, and the rest is still followed" {
  shade = each("", "mud", "a0785", "a078500", "a0785000", "a078", "+a0785", "a0785g", "é7850")
  expect Query { layers: "lines.shadows.flats.background", shade, picks: "start.complete" }.visit()
    == Visit { description: Description.usual(), shade: rgb(0xb39ddb), picks: [[some(:complete)]] }
}

test "without shadows, a color is neither written nor read" {
  description = Description { order: order_of([:lines, :flats]) }
  expect Visit { description, shade: rgb(0xa07850) }.query().shade == ""
  expect Query { layers: "lines.flats", shade: "a07850" }.visit().shade == lavender
}

test "an address with no usable layers starts afresh" {
  for layers in ["", "flats", "lines.flats.lines", "nonsense"] {
    expect Query { layers, picks: "start.complete" }.visit()
      == Visit { description: Description.usual() }
  }
}

test "settings of missing layers, and words that mean nothing, are dropped" {
  visit = Query {
    layers: "lines.flats",
    told: "shadows_normal.what.lines_clear",
    picks: "start.on_white.frin.gaps.changed",
  }.visit()

  expect visit.description.told == [:lines_clear]
  expect visit.picks == [[some(:on_white)]]
}

// Every run of picks that the questions take, finished or not, in this round and `more` after it.
fn runs_from(progress: Progress, more: Int) -> List<Progress> {
  question = progress.inquiry.next_question() else {
    next = replay_rounds(progress, [[], []])
    if more == 0 or next == progress { return [progress] }
    return [progress] + runs_from(next, more - 1)
  }

  signs: List<Sign?> = [none] + question.choices.map(choice => some(choice.sign))
  [progress] + signs.flat_map(sign => runs_from(replay_rounds(progress, [[sign]]), more))
}

fn visit_of(progress: Progress) -> Visit {
  Visit { description: progress.inquiry.description, picks: progress.picks() }
}

test "carrying on from any earlier screen is the same as starting afresh" {
  set_time_limit(120s)
  runs = [true, false].flat_map(is_order_known => {
    runs_from(Progress(Description { order: order_of([:lines, :flats]), is_order_known }), 1)
  })

  expect runs.any(run => run.round_number() == 2)
  for earlier in runs {
    for later in runs {
      if visit_of(later).resume(earlier) is some(resumed) { expect resumed == later }
    }

    expect visit_of(earlier).resume(Progress(earlier.inquiry.description)) == earlier
    expect visit_of(earlier).resume(earlier) == earlier
  }
}
