// The two ways that the tests go through a round's questions: by every choice, and by true answers.
import ./inquiry { Answer, Inquiry }
import ./question { Question }
import ./sign { Topic }
import ./stack { Stack }

// `question` is none where the questions end.
pub data Screen { inquiry: Inquiry, question: Question? }

// This screen, and then each one that some run of choices leads to. Every choice has to be taken.
pub fn screens_from(inquiry: Inquiry) -> List<Screen> {
  question = inquiry.next_question() else return [Screen { inquiry, question: none }]
  var found: List<Screen> = [Screen { inquiry, question }]
  for choice in question.choices {
    var next = inquiry
    expect next.record(Answer { question, sign: choice.sign })
    found.append(screens_from(next))
  }

  found
}

// Picks the look that `real` has at each question, which has to be on offer. On the topic that's
// skipped, it says "I can't tell".
pub fn answered_truly(take inquiry: Inquiry, real: Stack, skipped: Topic? = none) -> Inquiry {
  while inquiry.next_question() is some(question) {
    look = question.check.sign_of(real)
    expect question.offers(look)
    sign = if question.check.topic == skipped { none } else { some(look) }
    expect inquiry.record(Answer { question, sign })
  }

  inquiry
}
