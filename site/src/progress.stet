// Someone's way through the rounds: each asks its questions, and ends in changes to make.
import ./description { Description }
import ./inquiry { Answer, Inquiry }
import ./outcome { outcomes }
import ./repair { Step }
import ./sign { Sign }
import ./stack { Stack }
import ./verdict { conclude }

// What they answered in a round, and the changes that they then said they had made.
pub data Round { answers: List<Answer>, steps: List<Step> }

pub type Progress { pub readonly earlier: List<Round>, pub readonly inquiry: Inquiry }

pub fn Progress.new(take description: Description) -> Progress {
  Progress { earlier: [], inquiry: Inquiry(description) }
}

// The first round is number 1.
pub fn Progress.round(self) -> Int { @earlier.size + 1 }

// The changes that the previous round asked for.
pub fn Progress.last_steps(self) -> [Step] {
  last = @earlier.last() else return []
  last.steps
}

// Returns false if one of the picks wasn't on offer. Those before it are still taken.
fn Progress.answer(edit self, picks: [Sign?]) -> Bool {
  had = @inquiry.answers.size
  @inquiry = replay(@inquiry, picks)
  @inquiry.answers.size - had == picks.size
}

// Starts the next round. Returns false if there's a question left, or nothing to change.
fn Progress.go_on(edit self) -> Bool {
  if @inquiry.next_question() is not none { return false }
  steps = conclude(@inquiry).repair.steps
  if steps.is_empty() { return false }
  @earlier.push(Round { answers: @inquiry.answers, steps })
  @inquiry = Inquiry.among(outcomes(steps, @inquiry.suspects), @inquiry.description)
  true
}

// Every round so far. The last is the present one, in which nothing has been changed yet.
pub fn Progress.rounds(self) -> List<Round> {
  @earlier + [Round { answers: @inquiry.answers, steps: [] }]
}

// The picks that were taken in each round.
pub fn Progress.picks(self) -> List<List<Sign?>> {
  @rounds().map(round => round.answers.map(answer => answer.sign))
}

// The first list of picks carries on with the present round, and each other list starts the next.
// It stops at the first pick, or the first new round, that wasn't on offer.
pub fn replay_rounds(take progress: Progress, rounds: [List<Sign?>]) -> Progress {
  for at, picks in rounds {
    if at > 0 and not progress.go_on() { break }
    if not progress.answer(picks) { break }
  }

  progress
}

// Gives each pick to its question, and stops at the first that wasn't on offer.
pub fn replay(take inquiry: Inquiry, picks: [Sign?]) -> Inquiry {
  spec earlier = old inquiry.answers.size
  spec taken = result.answers.size - earlier
  claim result.description == old inquiry.description
    and result.candidates == old inquiry.candidates
  claim 0 <= taken <= picks.size
  claim every i in 0..taken {
    is_answer_of(result.answers[earlier + i], picks[i], result.candidates.value)
  }

  // It doesn't stop at a pick that was on offer.
  claim if taken < picks.size and result.next_question() is some(question) {
    picks[taken] is some(sign) and not question.offers(sign)
  }

  spec first = inquiry
  for at, sign in picks {
    invariant inquiry.answers.size == first.answers.size + at
    invariant every i in 0..at {
      is_answer_of(inquiry.answers[first.answers.size + i], picks[i], first.candidates.value)
    }

    question = inquiry.next_question() else break
    if not inquiry.record(Answer { question, sign }) { break }
  }

  inquiry
}

// The answer is the pick, and the trail draws it from a candidate.
spec fn is_answer_of(answer: Answer, pick: Sign?, candidates: [Stack]) -> Bool {
  answer.sign == pick and every choice in answer.question.choices { candidates.has(choice.stack) }
}
