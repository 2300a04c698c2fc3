// Narrows the stacks that could be someone's, one answer at a time.
import ./description { Description }
import ./question { Check, Question, checks_for, is_first_with_its_look }
import ./repair { repair }
import ./sign { Sign }
import ./stack { Stack }

// A thin fringe is easy to miss or to imagine, but gaps are plain once the lines are hidden. So
// that check is made even if the edges seem settled, and it wins if the two disagree.
const look_at_edges = Check { topic: :edges }
const hide_the_lines = Check { topic: :seams, hidden: :lines }

// `sign` is none if they couldn't tell.
pub data Answer { question: Question, sign: Sign? }

pub fn Answer.agrees_with(self, stack: Stack) -> Bool {
  @sign is none or @sign == @question.check.sign_of(stack)
}

pub fn picks_of(answers: [Answer]) -> List<Sign?> { answers.map(answer => answer.sign) }

pub type Inquiry {
  // The form is about their file before any changes, so in a later round only its layers count.
  pub readonly description: Description,
  // The stacks that were possible before any answer. They're frozen so that copies share them.
  pub readonly candidates: Frozen<List<Stack>>,
  pub readonly answers: List<Answer> = [],
  // The stacks that are still possible, with the likeliest first.
  pub readonly suspects: List<Stack>,
  // The suspects, and the stacks that only the look at the edges has ruled out.
  pub readonly pool: List<Stack>,
  pub readonly was_look_overruled: Bool = false,
}
  claim not @suspects.is_empty()
  claim every stack in @suspects { @pool.has(stack) }
  claim every stack in @pool { @candidates.value.has(stack) }
  claim every answer in @answers {
    every stack in @pool {
      answer.question.check == look_at_edges or answer.agrees_with(stack)
    }
  }
  claim @was_look_overruled or every answer in @answers {
    every stack in @suspects { answer.agrees_with(stack) }
  }
  // Only an answer can rule out a candidate, and the page only warns that answers disagree if they
  // do.
  claim every stack in @candidates.value {
    if agree_with(@answers, stack) { @suspects.has(stack) and not @was_look_overruled }
  }

pub spec fn agree_with(answers: [Answer], stack: Stack) -> Bool {
  every answer in answers { answer.agrees_with(stack) }
}

// If their stack is a candidate and shows what they picked, it's still among the suspects.
pub proof fn keeps_the_real_stack(inquiry: Inquiry, real: Stack) {
  require inquiry.candidates.value.has(real) and agree_with(inquiry.answers, real)
  claim inquiry.suspects.has(real) and not inquiry.was_look_overruled
}

pub fn Inquiry.new(take description: Description) -> Inquiry {
  claim result.description == description and result.suspects == description.candidates()
  claim result.answers.is_empty() and result.candidates.value == description.candidates()

  candidates = description.candidates()
  if candidates.is_empty() { panic("Some stack fits every description.") }
  Inquiry.among(candidates, description)
}

// The likeliest of the candidates comes first.
pub fn Inquiry.among(take candidates: List<Stack>, take description: Description) -> Inquiry {
  require not candidates.is_empty()
  claim result.description == description and result.suspects == candidates
  claim result.answers.is_empty() and result.candidates.value == candidates

  Inquiry { description, candidates: Frozen.of(candidates), suspects: candidates, pool: candidates }
}

// The likeliest stack, which is the one that gets repaired.
pub fn Inquiry.diagnosis(self) -> Stack {
  claim @candidates.value.has(result)
  claim @was_look_overruled or every answer in @answers { answer.agrees_with(result) }

  @suspects[0]
}

// It's none when there's nothing left that's worth asking.
pub fn Inquiry.next_question(self) -> Question? {
  claim if result is some(question) {
    every choice in question.choices { @candidates.value.has(choice.stack) }
  }

  claim if result is some(question) {
    every stack in @suspects { question.offers(question.check.sign_of(stack)) }
  }

  // No choice is a dead end, and neither is "I can't tell".
  claim if result is some(question) {
    @takes(Answer { question, sign: none })
      and every choice in question.choices { @takes(Answer { question, sign: choice.sign }) }
  }

  claim if result is some(question) { checks_for(@description.order).has(question.check) }

  // It doesn't stop while an answer that it could still ask for would change the advice.
  claim if result is none {
    every check in checks_for(@description.order) { @is_closed(check) or @is_moot(check) }
  }

  checks = @checks_left()
  for at, check in checks {
    invariant every passed in checks[..at] { @is_moot(passed) }

    question = @question_about(check) else continue
    if check.hidden is none or check == hide_the_lines or decides_a_fix(question) {
      return question
    }
  }

  none
}

// Whether the check has been answered, or they couldn't tell about its topic.
spec fn Inquiry.is_closed(self, check: Check) -> Bool {
  any answer in @answers {
    answer.question.check == check
      or (answer.sign is none and answer.question.check.topic == check.topic)
  }
}

// Whether the likeliest stack would need the same changes, whichever look they picked.
spec fn Inquiry.is_moot(self, check: Check) -> Bool {
  every at, stack in @suspects {
    if is_first_with_its_look(check, @suspects, at) { need_the_same(stack, @suspects[0]) }
  }
}

// Growing the flats and trimming them are one Change, so the edges have to match too.
spec fn need_the_same(a: Stack, b: Stack) -> Bool {
  repair(a).changes() == repair(b).changes() and a.settings.edge == b.settings.edge
}

fn Inquiry.question_about(self, check: Check) -> Question? {
  if check == hide_the_lines { return Question.about(check, @suspects + @pool) }
  Question.about(check, @suspects)
}

// Someone who couldn't tell about a topic isn't asked about it again. The checks that were passed
// over come last, since a later answer can make one of them matter.
fn Inquiry.checks_left(self) -> List<Check> {
  claim every check: Check {
    result.has(check) == (checks_for(@description.order).has(check) and not @is_closed(check))
  }

  checks = checks_for(@description.order)
  start = checks.find_last_where(check => @has_asked(check)) else 0
  (checks[start..] + checks[..start]).filter(check => {
    not @has_asked(check)
      and not @answers.any(
        answer => answer.sign is none and answer.question.check.topic == check.topic
      )
  })
}

fn Inquiry.has_asked(self, check: Check) -> Bool {
  @answers.any(answer => answer.question.check == check)
}

// Hiding a layer is a trip to another program, so it has to make a difference to the advice.
fn decides_a_fix(question: Question) -> Bool {
  claim result or every a in question.choices {
    every b in question.choices { need_the_same(a.stack, b.stack) }
  }

  advice =
    question.choices.map(choice => (repair(choice.stack).changes(), choice.stack.settings.edge))
  advice.any(other => other != advice[0])
}

pub spec fn Inquiry.takes(self, answer: Answer) -> Bool {
  (any stack in @suspects { answer.agrees_with(stack) })
    or (answer.question.check == hide_the_lines
      and any stack in @pool { answer.agrees_with(stack) })
}

// Returns false, and changes nothing, if no stack that's left shows that sign.
pub fn Inquiry.record(edit self, take answer: Answer) -> Bool {
  claim @description == old @description and @candidates == old @candidates
  claim result == (old self).takes(answer)
  claim if result { @answers == old @answers + [answer] } else { identical(self, old self) }

  // A true answer is always taken, and never rules out the stack that they really have.
  claim every stack in old @suspects {
    if answer.agrees_with(stack) { result and @suspects.has(stack) }
  }

  suspects = @suspects.filter(stack => answer.agrees_with(stack))
  is_firm = answer.question.check != look_at_edges
  pool = if is_firm { @pool.filter(stack => answer.agrees_with(stack)) } else { @pool }
  if suspects.is_empty() {
    if answer.question.check != hide_the_lines or pool.is_empty() { return false }
    (@suspects, @was_look_overruled) = (pool, true)
  } else {
    @suspects = suspects
  }

  @pool = pool
  @answers.push(answer)
  true
}

// Gives each pick to its question, and stops at the first that wasn't on offer.
pub fn replay(take inquiry: Inquiry, picks: [Sign?]) -> Inquiry {
  spec earlier = old inquiry.answers.size
  spec taken = result.answers.size - earlier
  claim result.description == old inquiry.description
    and result.candidates == old inquiry.candidates
  claim 0 <= taken <= picks.size and result.answers[..earlier] == old inquiry.answers
  claim every i in 0..taken {
    is_answer_of(result.answers[earlier + i], picks[i], result.candidates.value)
  }

  // It doesn't stop at a pick that was on offer.
  claim if taken < picks.size and result.next_question() is some(question) {
    picks[taken] is some(sign) and not question.offers(sign)
  }

  spec first = inquiry
  for at, sign in picks {
    invariant inquiry.answers.size == first.answers.size + at

    question = inquiry.next_question() else break
    if not inquiry.record(Answer { question, sign }) { break }
  }

  inquiry
}

// The answer is the pick, and the trail draws it from a candidate.
spec fn is_answer_of(answer: Answer, pick: Sign?, candidates: [Stack]) -> Bool {
  answer.sign == pick and every choice in answer.question.choices { candidates.has(choice.stack) }
}
