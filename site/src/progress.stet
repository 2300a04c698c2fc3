// Someone's way through the rounds: each asks its questions, and ends in changes to make.
import ./description { Description, could_be, fits }
import ./following_spec { are_remedies, could_end_as, has_same_art }
import ./inquiry { Answer, Inquiry, agree_with, keeps_the_real_stack, picks_of, replay }
import ./outcome { outcomes }
import ./repair { Step }
import ./sign { Sign }
import ./stack { Stack }
import ./verdict { Doubt, conclude }

// A round that's finished: what they answered, the changes that they then said they had made, and
// the doubts that were listed with those.
pub type Round {
  pub readonly answers: List<Answer>,
  pub readonly steps: List<Step>,
  pub readonly doubts: List<Doubt>,
}
  claim are_remedies(@doubts)

// `inquiry` is the present round's.
pub type Progress { pub readonly earlier: List<Round>, pub readonly inquiry: Inquiry }
  // The form gives the first round its candidates.
  claim if @earlier.is_empty() {
    @inquiry.candidates.value == @inquiry.description.candidates()
      and every stack in @inquiry.candidates.value { fits(stack, @inquiry.description) }
  }
  // Whatever they could have by now is a candidate.
  claim every files: List<Stack> {
    if is_history(files, @inquiry.description, @earlier) {
      @inquiry.candidates.value.has(files[@earlier.size])
    }
  }
  claim every stack in @inquiry.candidates.value { has_told_art(stack, @inquiry.description) }
  // The trail draws this round's answers from its candidates, and `go_on` keeps them as they are.
  claim every answer in @inquiry.answers {
    every choice in answer.question.choices { @inquiry.candidates.value.has(choice.stack) }
  }

// Whether the stack has the layers that they gave, and the line art as they said it was drawn.
spec fn has_told_art(stack: Stack, form: Description) -> Bool {
  is_permutation(stack.order.roles, form.order.roles)
    and if form.setting(:paper) is some(paper) { paper.holds_in(stack.settings) }
}

// Whether `files` could be someone's stack at the start of each round, if they filled in the form
// and answered truly, and slipped at most once in each list of changes. What they did about its
// reminder and its doubts is up to them.
spec fn is_history(files: [Stack], form: Description, rounds: [Round]) -> Bool {
  files.size == rounds.size + 1 and could_be(files[0], form) and every i, round in rounds {
    agree_with(round.answers, files[i])
      and could_end_as(files[i], round.steps, round.doubts, files[i + 1])
  }
}

pub proof fn no_round_loses_the_real_stack(progress: Progress, files: List<Stack>) {
  require is_history(files, progress.inquiry.description, progress.earlier)
  require agree_with(progress.inquiry.answers, files[files.size - 1])
  claim progress.inquiry.suspects.has(files[files.size - 1])
  claim not progress.inquiry.was_look_overruled

  // It began the round as a candidate.
  prove progress.inquiry.candidates.value.has(files[progress.earlier.size])

  // No true answer rules out a candidate.
  keeps_the_real_stack(progress.inquiry, files[progress.earlier.size])
}

proof fn outcomes_keep_told_art(
  steps: [Step],
  doubts: [Doubt],
  suspects: [Stack],
  form: Description,
) {
  require are_remedies(doubts)
  require every suspect in suspects { has_told_art(suspect, form) }
  claim every stack in outcomes(steps, doubts, suspects) { has_told_art(stack, form) }

  prove every before: Stack {
    every after: Stack {
      if has_told_art(before, form) and has_same_art(before, after) { has_told_art(after, form) }
    }
  }
}

// This takes nothing for granted about their answers, or that their stack was ever a candidate.
pub proof fn no_round_loses_the_line_art(rounds: [Round], files: [Stack], count: Size) {
  require count <= rounds.size < files.size
  require every i, round in rounds {
    could_end_as(files[i], round.steps, round.doubts, files[i + 1])
  }

  claim has_same_art(files[0], files[count]) and files[count].order.has(:lines)

  if count > 0 { no_round_loses_the_line_art(rounds, files, count - 1) }
}

pub fn Progress.new(take description: Description) -> Progress {
  claim result.earlier.is_empty() and result.inquiry == Inquiry(description)

  Progress { earlier: [], inquiry: Inquiry(description) }
}

// The present round's number. Rounds are numbered from 1, as the page shows them.
pub fn Progress.round_number(self) -> Int { @earlier.size + 1 }

// It's none for the present round, in which nothing has been changed yet.
pub fn Progress.finished_round(self, number: Int) -> read Round? { @earlier.get(number - 1) }

pub fn Progress.answers_in(self, round_number: Int) -> [Answer] {
  require 1 <= round_number <= @round_number()

  round = @finished_round(round_number) else return @inquiry.answers
  round.answers
}

// The picks that were taken, with a list for each round.
pub fn Progress.picks(self) -> List<List<Sign?>> {
  @picks_before(@round_number()) + [picks_of(@inquiry.answers)]
}

pub fn Progress.picks_before(self, round_number: Int) -> List<List<Sign?>> {
  @earlier[..round_number - 1].map(round => picks_of(round.answers))
}

// The changes that the previous round asked for.
pub fn Progress.last_steps(self) -> [Step] {
  last = @earlier.last() else return []
  last.steps
}

// Returns false if one of the picks wasn't on offer. Those before it are still taken.
fn Progress.answer(edit self, picks: [Sign?]) -> Bool {
  claim @earlier == old @earlier and @inquiry == replay(old @inquiry, picks)

  had = @inquiry.answers.size
  @inquiry = replay(@inquiry, picks)
  @inquiry.answers.size - had == picks.size
}

// Starts the next round. Returns false if there's a question left, or nothing to change.
fn Progress.go_on(edit self) -> Bool {
  spec was = old @inquiry
  spec listed = conclude(was).repair.steps
  spec doubts = conclude(was).doubts
  claim result == (was.next_question() is none and not listed.is_empty())
  claim @inquiry.description == was.description
  claim if not result { identical(self, old self) }
  claim if result {
    @earlier == old @earlier + [Round { answers: was.answers, steps: listed, doubts }]
      and @inquiry.answers.is_empty()
      and @inquiry.suspects == outcomes(listed, doubts, was.suspects)
      and @inquiry.candidates.value == @inquiry.suspects
  }

  if @inquiry.next_question() is not none { return false }
  verdict = conclude(@inquiry)
  steps = verdict.repair.steps
  if steps.is_empty() { return false }
  prove every suspect in @inquiry.suspects { @inquiry.candidates.value.has(suspect) }
  proof outcomes_keep_told_art(steps, verdict.doubts, @inquiry.suspects, @inquiry.description)
  @earlier.push(Round { answers: @inquiry.answers, steps, doubts: verdict.doubts })
  @inquiry = Inquiry.among(outcomes(steps, verdict.doubts, @inquiry.suspects), @inquiry.description)
  prove every files: List<Stack> {
    if is_history(files, was.description, @earlier) {
      @inquiry.candidates.value.has(files[@earlier.size])
    }
  } by {
    last = @earlier.size - 1
    if is_history(files, was.description, @earlier) {
      so_far = files[..last + 1].list()
      prove is_history(so_far, was.description, old @earlier)
      prove was.candidates.value.has(so_far[last])
      prove was.suspects.has(files[last])
        and could_end_as(files[last], steps, doubts, files[last + 1])
    }
  }

  true
}

// The first list of picks carries on with the present round, and each other list starts the next.
// It stops at the first pick, or the first new round, that wasn't on offer.
pub fn replay_rounds(take progress: Progress, picks: [List<Sign?>]) -> Progress {
  claim result.inquiry.description == old progress.inquiry.description

  for at, list in picks {
    if at > 0 and not progress.go_on() { break }
    if not progress.answer(list) { break }
  }

  progress
}
