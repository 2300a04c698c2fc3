// The answers so far, and the changes between rounds. Each leads back to its screen.
import icons
import ./canvas { PictureCanvas }
import ./inquiry { Answer }
import ./question { Choice }
import ./session
import ./wording { caption, title_of }

pub view Trail() {
  <aside class="trail" aria-label="Your answers">
    <p class="tally" role="status">
      <b>{session.inquiry.suspects.size.with_commas()}</b>
      " of {session.inquiry.candidates.size.with_commas()} possible stacks still "
      if session.inquiry.suspects.size == 1 { "fits" } else { "fit" }
    </p>
    <ol>
      <li>
        <button class="plain" aria-label="Change your layers" on.click={session.edit_layers()}>
          <span class="blank" aria-hidden="true"><icons.Icon name={icons.layers}/></span>
          <span>
            <small>"Your layers"</small>
            {session.description.listed_order().roles.map(role => role.title).join(", ")}
          </span>
        </button>
      </li>
      // One loop has the present round too, so that its pictures aren't painted again when it ends.
      for number in 1..=session.progress.round_number() {
        for i, answer in session.progress.answers_in(number) key i {
          <li><AnswerButton answer={answer} on.choose={session.reopen(number, i)}/></li>
        }
        if session.progress.finished_round(number) is some(round) {
          <li class="made">
            <button class="plain" on.click={session.reopen(number, round.answers.size)}>
              <span class="blank" aria-hidden="true"><icons.Icon name={icons.wrench}/></span>
              <b>"You made {round.steps.size.with_noun("change", "changes")}"</b>
            </button>
          </li>
        }
      }
    </ol>
  </aside>
}

view AnswerButton(answer: Answer, on.choose) {
  check = answer.question.check
  choice: read Choice? = answer.question.choices.first_where(choice => answer.sign == choice.sign)
  words = if choice is some(chosen) { caption(check, chosen) } else { "I can’t tell" }

  <button class="plain" aria-label="Change: {title_of(check)}: {words}" on.click={on.choose()}>
    if choice is some(chosen) {
      <PictureCanvas
        picture={check.picture(chosen.stack, session.shade)}
        shot={check.topic.shot}
        width={144}
        label={words}
      />
    } else {
      <span class="blank" aria-hidden="true">"?"</span>
    }
    <span><small>{title_of(check)}</small><span class="answer">{words}</span></span>
  </button>
}
