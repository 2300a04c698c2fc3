// A troubleshooter for comic coloring. README.md says how the files fit together.
import site
import ./asking { Asking }
import ./concluding { Concluding }
import ./cover { Cover }
import ./describing { Describing }
import ./question { Question }
import ./session
import ./trail { Trail }

const config = site.Config { base: "./" }

table Stage | title: Str {
  layers    | "Your layers"
  looks     | "Pick the look"
  hiding    | "Hide a layer"
  fix       | "The fix"
}

fn stage_of(question: Question?) -> Stage {
  asked = question else return :fix
  if asked.check.hidden is none { :looks } else { :hiding }
}

view Page() {
  <main>
    if not session.has_started {
      <Cover/>
      <Describing/>
    } else {
      round_number = session.progress.round_number()
      <TopBar stage={stage_of(session.question)} round_number={round_number}/>
      <div class="with-trail">
        if session.question is some(question) {
          <Asking question={question} key={(round_number, question.check)}/>
        } else {
          <Concluding verdict={session.verdict} key={round_number}/>
        }
        <Trail/>
      </div>
    }
  </main>
}

view TopBar(stage: Stage, round_number: Int) {
  <header class="top-bar">
    <b>"Why the color " <em>"looks wrong"</em></b>
    if round_number > 1 { <p class="round">"Round {round_number}"</p> }
    <ol aria-label="Stages">
      for each_stage in Stage.all {
        <li aria-current={if each_stage == stage { "step" }}>
          {each_stage.title}
        </li>
      }
    </ol>
  </header>
}
