// One question: what to look at, and the pictures to choose from.
import ./order { Order, Role }
import ./panel { Panel }
import ./sample { shows, signs_can_be_seen }
import ./sign { Sign, Topic }
import ./spot { Picture }
import ./stack { Stack }

// Something to look at, perhaps after hiding a layer.
pub data Check { topic: Topic, hidden: Role? = none }

pub fn Check.picture(self, stack: Stack) -> Picture { Picture { stack, hidden: @hidden } }

pub fn Check.sign_of(self, stack: Stack) -> Sign { @topic.sign_in(@picture(stack)) }

// The checks that could be made of these layers, in the order to make them. First come the looks
// at the picture as it is. Then hiding a layer uncovers whatever it was in the way of.
pub fn checks_for(order: Order) -> List<Check> {
  shadows: List<Topic> = if order.has(:shadows) { [:shadow_reach, :shadow_tone] } else { [] }
  lights: List<Topic> = if order.has(:highlights) { [:light_reach, :light_tone] } else { [] }
  rounds: List<(Role?, List<Topic>)> = [
    (none, [Topic.whole, Topic.edges] + shadows + lights),
    (:lines, [Topic.seams, Topic.whole] + shadows + lights),
    (:background, [Topic.whole, Topic.edges] + shadows + lights),
    (:flats, shadows + lights + [Topic.whole]),
    (:shadows, lights),
  ]

  var checks = List<Check>()
  for (hidden, topics) in rounds {
    if hidden is some(role) and not order.has(role) { continue }
    checks += topics.map(topic => Check { topic, hidden })
  }

  checks
}

// The page draws a choice from its stack, and captions it from its sign.
pub data Choice { key sign: Sign, stack: Stack }

pub type Question { pub readonly check: Check, pub readonly choices: List<Choice> }
  claim @choices.size >= 2
  claim every choice in @choices { choice.sign == @check.sign_of(choice.stack) }
  claim every later in 0..@choices.size {
    every earlier in 0..later { @choices[earlier].sign != @choices[later].sign }
  }

// Offers each sign that one of the stacks shows, as pictured by the first stack that shows it.
// There's nothing to ask if they all show the same.
pub fn Question.about(check: Check, stacks: [Stack]) -> Question? {
  claim if result is some(question) {
    question.check == check and every choice in question.choices { stacks.has(choice.stack) }
  }

  // Whichever of the stacks is theirs, they'll find its look among the choices.
  claim if result is some(question) {
    every stack in stacks { question.offers(check.sign_of(stack)) }
  }

  claim if result is some(question) {
    every at, stack in stacks {
      if is_first_with_its_look(check, stacks, at) {
        any choice in question.choices { choice.stack == stack }
      }
    }
  }

  claim if result is none {
    every a in stacks {
      every b in stacks { check.sign_of(a) == check.sign_of(b) }
    }
  }

  var choices = List<Choice>()
  for at, stack in stacks {
    invariant every choice in choices {
      choice.sign == check.sign_of(choice.stack) and stacks.has(choice.stack)
    }

    invariant every later in 0..choices.size {
      every earlier in 0..later { choices[earlier].sign != choices[later].sign }
    }

    invariant every seen in stacks[..at] {
      any choice in choices { choice.sign == check.sign_of(seen) }
    }

    invariant every choice in choices {
      any i in 0..at { choice.sign == check.sign_of(stacks[i]) }
    }

    invariant every i in 0..at {
      if is_first_with_its_look(check, stacks, i) {
        any choice in choices { choice.stack == stacks[i] }
      }
    }

    sign = check.sign_of(stack)
    if not choices.any(choice => choice.sign == sign) { choices.push(Choice { sign, stack }) }
  }

  if choices.size < 2 { return none }
  choices.sort_by(choice => Int(choice.sign))
  Question { check, choices }
}

pub spec fn is_first_with_its_look(check: Check, stacks: [Stack], at: Int) -> Bool {
  every earlier in 0..at { check.sign_of(stacks[earlier]) != check.sign_of(stacks[at]) }
}

pub fn Question.offers(self, sign: Sign) -> Bool { @choices.any(choice => choice.sign == sign) }

pub proof fn no_two_pictures_are_identical(question: Question, panel: Panel, i: Size, j: Size) {
  require shows(panel, question.check.topic) and i < j < question.choices.size

  spec first = question.check.picture(question.choices[i].stack)
  spec second = question.check.picture(question.choices[j].stack)
  claim panel.render(first) != panel.render(second)

  signs_can_be_seen(panel, question.check.topic, first, second)
}
