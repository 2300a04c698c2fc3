import ./helpers { order_from, order_of }

test "a visit is written in words" {
  description = Description {
    order: order_of([:flats, :lines]),
    is_order_known: true,
    told: [:lines_clear, :flats_normal],
  }

  expect Visit { description, picks: [some(:lines_buried), none] }.query() == Query {
    layers: "flats.lines",
    order: "known",
    told: "lines_clear.flats_normal",
    picks: "start.lines_buried.unsure",
  }
}

test "a visit reads back the same" (
  roles: List<Role>,
  is_order_known: Bool,
  told: List<Setting>,
  picks: List<Sign?>?,
) {
  var description = Description { order: order_from(roles), is_order_known }
  for setting in told {
    if description.order.has(setting.dial.role) { description.tell(setting.dial, setting) }
  }

  visit = Visit { description, picks }
  expect visit.query().visit() == visit
}

test "an address with no usable layers starts afresh" {
  for layers in ["", "flats", "lines.flats.lines", "nonsense"] {
    expect Query { layers, picks: "start.complete" }.visit()
      == Visit { description: Description.usual() }
  }
}

test "settings of missing layers, and words that mean nothing, are dropped" {
  visit = Query {
    layers: "lines.flats",
    told: "shadows_normal.what.lines_clear",
    picks: "start.on_white.frin.gaps",
  }.visit()

  expect visit.description.told == [:lines_clear]
  expect visit.picks == some([some(:on_white)])
}

test "a replay stops at a pick that wasn't on offer, or when the questions run out" {
  fresh = Inquiry(Description.usual())
  expect replay(fresh, [:complete, :gaps, :contained]).answers.size == 1
  expect replay(fresh, List<Sign?>.filled(9, none)).answers.size == 5
}

// Every run of picks that the questions take, finished or not.
fn runs_from(inquiry: Inquiry) -> List<Inquiry> {
  question = inquiry.next_question() else return [inquiry]
  signs: List<Sign?> = [none] + question.choices.map(choice => some(choice.sign))
  [inquiry] + signs.flat_map(sign => runs_from(replay(inquiry, [sign])))
}

fn visit_of(inquiry: Inquiry) -> Visit {
  Visit { description: inquiry.description, picks: inquiry.answers.map(answer => answer.sign) }
}

test "carrying on from any earlier screen is the same as starting afresh" {
  runs = [true, false].flat_map(is_order_known => {
    runs_from(Inquiry(Description { order: order_of([:lines, :flats]), is_order_known }))
  })

  for earlier in runs {
    for later in runs {
      if visit_of(later).resume(earlier) is some(resumed) { expect resumed == later }
    }

    expect visit_of(earlier).resume(Inquiry(earlier.description)) == earlier
    expect visit_of(earlier).resume(earlier) == earlier
  }
}
