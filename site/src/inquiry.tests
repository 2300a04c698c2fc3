import ./advice { instruction }
import ./dial { Setting }
import ./helpers {
  every_layer_set, her_signs, order_from, order_of, permutations, spilled, stack_of, usual,
}
import ./inquiry_helpers { answered_truly, screens_from }
import ./order { Role }
import ./sign { Topic }
import ./stack { Settings }

fn after(signs: [Sign?], description: Description = Description.usual()) -> Inquiry {
  var inquiry = Inquiry(description)
  for sign in signs {
    question = inquiry.next_question() else panic("There are more answers than questions.")
    if not inquiry.record(Answer { question, sign }) { panic("That answer wasn't taken.") }
  }

  inquiry
}

fn offered(inquiry: Inquiry) -> List<Sign> {
  question = inquiry.next_question() else return []
  question.choices.map(choice => choice.sign)
}

test "fringes and spilled shadows, with gaps under the lines, are short fills and no clipping" {
  inquiry = after(her_signs)
  expect inquiry.next_question() is none
  expect inquiry.diagnosis()
    == stack_of(usual, settings: Settings { edge: :short, shadows: spilled })
}

test "the same looks, with no gaps under the lines, are a halo on the line art" {
  inquiry = after([:complete, :fringe, :spilling, :darker, :fills_meet])
  expect inquiry.diagnosis()
    == stack_of(usual, settings: Settings { paper: :halo, shadows: spilled })
}

test "the first question shows each way that one layer can cover another" {
  expect offered(after([])) == [
    :complete, :on_white, :lines_buried, :see_through, :lines_on_white, :lines_on_scenery,
    :scenery_only,
  ]
}

test "nothing is asked about what's already known" {
  description = Description {
    order: order_of(usual),
    is_order_known: true,
    told: [:lines_clear, :flats_normal, :shadows_multiply, :shadows_clipped],
  }

  expect offered(after([], description: description)) == [:clean, :fringe, :bleed]
  expect offered(after([:fringe], description: description)) == [:fills_meet, :gaps]
  expect offered(after([:fringe, :gaps], description: description)) == []
}

test "among other candidates, the form's settings count for nothing" {
  candidates: List<Stack> = [
    stack_of(usual),
    stack_of(usual, settings: Settings { shadows: spilled }),
  ]
  form = Description { order: order_of(usual), told: [:shadows_unclipped, :lines_on_white] }
  inquiry = Inquiry.among(candidates, form)
  expect inquiry.diagnosis() == stack_of(usual)
  expect offered(inquiry) == [:contained, :spilling]
}

test "gaps under the lines overrule edges that looked clean" {
  inquiry = after([:complete, :clean, :contained, :darker, :gaps])
  expect inquiry.was_look_overruled
  expect inquiry.diagnosis() == stack_of(usual, settings: Settings { edge: :short })
}

test "hiding a background that covers everything lets the questions go on" {
  question = after([:scenery_only, :unseen]).next_question() else panic("It gave up.")
  expect question.check == Check { topic: :whole, hidden: :background }
}

test "an answer that no stack shows is refused" {
  var inquiry = after([])
  question = inquiry.next_question() else panic("There's a first question.")
  expect not inquiry.record(Answer { question, sign: :gaps })
  expect inquiry.answers.is_empty() and inquiry.suspects.size == 5184
}

test "a replay stops at a pick that wasn't on offer, or when the questions run out" {
  fresh = Inquiry(Description.usual())
  expect replay(fresh, [:complete, :gaps, :contained]).answers.size == 1
  expect replay(fresh, List<Sign?>.filled(9, none)).answers.size == 5
}

test "someone who can't tell is asked about each topic just once" {
  inquiry = after([none, none, none, none, none])
  expect inquiry.next_question() is none
  expect inquiry.suspects.size == 5184
}

test "true answers keep the real stack among the suspects" (
  roles: List<Role>,
  told: List<Setting>,
  is_order_known: Bool,
  pick: u16,
) {
  set_time_limit(120s)
  start = Inquiry(Description { order: order_from(roles), is_order_known, told })
  real = start.suspects[Int(pick) * 7919 % start.suspects.size]
  inquiry = answered_truly(start, real)
  expect inquiry.suspects.has(real) and not inquiry.was_look_overruled
}

fn endings(inquiry: Inquiry) -> List<Inquiry> {
  screens_from(inquiry).filter(screen => screen.question is none).map(screen => screen.inquiry)
}

test "every choice that's offered is taken, and leads to an end" {
  expect endings(after([])).size > 100
}

fn advice_for(stack: Stack) -> List<Text> { repair(stack).steps.map(instruction) }

// Something that she could look at with a layer hidden, whose answer would change the advice. This
// tries every layer, and doesn't go by `checks_for`. It leaves out the edges, which she can't judge
// without the lines, and which the page may have overruled.
fn telling_check(inquiry: Inquiry) -> Check? {
  for hidden in inquiry.description.order.roles {
    for topic in Topic.all {
      if topic is :edges | :seams { continue }
      question = Question.about(Check { topic, hidden }, inquiry.suspects) else continue
      if Set.of(question.choices.map(choice => advice_for(choice.stack))).size > 1 {
        return question.check
      }
    }
  }

  none
}

test "the questions don't stop while hiding some layer would change the advice" {
  set_time_limit(300s)
  for roles in every_layer_set().filter(roles => roles.size < Role.all.size) {
    descriptions = [Description { order: order_of(roles) }]
      + permutations(roles)
        .map(order => Description { order: order_of(order), is_order_known: true })
    for ending in descriptions.flat_map(description => endings(Inquiry(description))) {
      expect (ending.diagnosis(), telling_check(ending)) == (ending.diagnosis(), none)
    }
  }
}
