// One question: what to look at, and the pictures to choose from.
import ./color { Color }
import ./order { Order, Role }
import ./panel { Panel }
import ./sample { shows, signs_can_be_seen }
import ./sign { Brush, Sign, Topic, only_signs_of_shadows_depend_on_the_shade }
import ./spot { Picture, lavender }
import ./stack { Stack }

// Something to look at, perhaps after hiding a layer.
pub data Check { topic: Topic, hidden: Role? = none }

pub fn Check.picture(self, stack: Stack, shade: Color) -> Picture {
  Picture { stack, hidden: @hidden, shade }
}

// Signs are always read in lavender, so that someone's own color can't change the questions.
pub fn Check.sign_of(self, stack: Stack) -> Sign { @topic.sign_in(@picture(stack, lavender)) }

// The checks that could be made of these layers, in the order to make them. First come the looks
// at the picture as it is. Then hiding a layer uncovers whatever it was in the way of.
pub fn checks_for(order: Order) -> List<Check> {
  (shadows, lights) = (topics_on(:shade, order), topics_on(:light, order))
  topics_by_hidden_layer: List<(Role?, List<Topic>)> = [
    (none, [Topic.whole, Topic.edges] + shadows + lights),
    (:lines, [Topic.seams, Topic.whole] + shadows + lights),
    (:background, [Topic.whole, Topic.edges] + shadows + lights),
    (:flats, shadows + lights + [Topic.whole]),
    (:shadows, lights),
  ]

  var checks = List<Check>()
  for (hidden, topics) in topics_by_hidden_layer {
    if hidden is some(role) and not order.has(role) { continue }
    checks += topics.map(topic => Check { topic, hidden })
  }

  checks
}

// There are none if the brush's layer is missing.
fn topics_on(brush: Brush, order: Order) -> List<Topic> {
  if order.has(brush.role) { Topic.all.filter(topic => topic.brush() == brush) } else { [] }
}

// The page draws a choice from its stack, and captions it from its sign.
pub data Choice { key sign: Sign, stack: Stack }

pub type Question { pub readonly check: Check, pub readonly choices: List<Choice> }
  claim @choices.size >= 2
  claim every choice in @choices { choice.sign == @check.sign_of(choice.stack) }
  claim every later in 0..@choices.size {
    every earlier in 0..later { @choices[earlier].sign != @choices[later].sign }
  }

// Offers each sign that one of the stacks shows, as pictured by the first stack that shows it.
// There's nothing to ask if they all show the same.
pub fn Question.about(check: Check, stacks: [Stack]) -> Question? {
  claim if result is some(question) {
    question.check == check and every choice in question.choices { stacks.has(choice.stack) }
  }

  // Whichever of the stacks is theirs, they'll find its look among the choices.
  claim if result is some(question) {
    every stack in stacks { question.offers(check.sign_of(stack)) }
  }

  claim if result is some(question) {
    every at, stack in stacks {
      if is_first_with_its_look(check, stacks, at) {
        any choice in question.choices { choice.stack == stack }
      }
    }
  }

  claim if result is none {
    every a in stacks {
      every b in stacks { check.sign_of(a) == check.sign_of(b) }
    }
  }

  var choices = List<Choice>()
  for at, stack in stacks {
    invariant every choice in choices {
      choice.sign == check.sign_of(choice.stack) and stacks.has(choice.stack)
    }

    invariant every later in 0..choices.size {
      every earlier in 0..later { choices[earlier].sign != choices[later].sign }
    }

    invariant every seen in stacks[..at] {
      any choice in choices { choice.sign == check.sign_of(seen) }
    }

    invariant every choice in choices {
      any i in 0..at { choice.sign == check.sign_of(stacks[i]) }
    }

    invariant every i in 0..at {
      if is_first_with_its_look(check, stacks, i) {
        any choice in choices { choice.stack == stacks[i] }
      }
    }

    sign = check.sign_of(stack)
    if not choices.any(choice => choice.sign == sign) { choices.push(Choice { sign, stack }) }
  }

  if choices.size < 2 { return none }
  choices.sort_by(choice => Int(choice.sign))
  Question { check, choices }
}

pub spec fn is_first_with_its_look(check: Check, stacks: [Stack], at: Int) -> Bool {
  every earlier in 0..at { check.sign_of(stacks[earlier]) != check.sign_of(stacks[at]) }
}

pub fn Question.offers(self, sign: Sign) -> Bool { @choices.any(choice => choice.sign == sign) }

// Why a question's shadows are in lavender, and not in someone's own paint.
pub type Swap = black_or_white | pictures_look_alike

// The color to paint the choices' shadows in. `swap` is none if it's their own.
pub data Shade { color: Color, swap: Swap? = none }

// They keep their own paint, unless it could mislead them about the shadows, or would make two of
// the pictures look alike.
pub fn Question.shade_for(self, own: Color, panel: Panel) -> Shade {
  spec could_mislead =
    @check.topic is :shadow_reach | :shadow_tone and own.is_close_to_black_or_white()
  spec is_clear = every later, b in @choices {
    every a in @choices[..later] {
      panel.tells_apart(@check.picture(a.stack, own), @check.picture(b.stack, own))
    }
  }

  claim result.color == if is_clear and not could_mislead { own } else { lavender }
  claim (result.swap is none) == (result.color == own)
  claim (result.swap == :black_or_white) == could_mislead

  if own == lavender { return Shade { color: own } }
  if @check.topic.brush() == :shade and own.is_close_to_black_or_white() {
    return Shade { color: lavender, swap: :black_or_white }
  }

  pictures = @choices.map(choice => @check.picture(choice.stack, own))
  for later, b in pictures {
    if not pictures[..later].all(a => panel.tells_apart(a, b)) {
      return Shade { color: lavender, swap: :pictures_look_alike }
    }
  }

  Shade { color: own }
}

// Paint that's close to black or white can make one mistake look like another, but never in the
// pictures that someone chooses from.
pub proof fn black_or_white_belies_no_caption(question: Question, own: Color, panel: Panel) {
  require max(own.red, max(own.green, own.blue)) < 64
    or min(own.red, min(own.green, own.blue)) > 224

  spec shade = question.shade_for(own, panel).color
  claim every choice in question.choices {
    question.check.topic.sign_in(question.check.picture(choice.stack, shade)) == choice.sign
  } by {
    if shade != lavender {
      only_signs_of_shadows_depend_on_the_shade(
        question.check.topic,
        question.check.picture(choice.stack, shade),
      )
    }
  }
}

pub proof fn no_two_pictures_are_identical(
  question: Question,
  own: Color,
  panel: Panel,
  i: Size,
  j: Size,
) {
  require shows(panel, question.check.topic) and i < j < question.choices.size

  spec shade = question.shade_for(own, panel).color
  spec first = question.check.picture(question.choices[i].stack, shade)
  spec second = question.check.picture(question.choices[j].stack, shade)
  claim panel.render(first) != panel.render(second)

  if shade == lavender {
    signs_can_be_seen(panel, question.check.topic, first, second)
  }
}
