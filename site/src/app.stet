// A troubleshooter for comic coloring. README.md says how the files fit together.
import site
import ./asking { Asking }
import ./concluding { Concluding }
import ./cover { Cover }
import ./describing { Describing }
import ./session
import ./trail { Trail }

const config = site.Config { base: "./" }

table Stage | title: Str {
  layers    | "Your layers"
  looks     | "Pick the look"
  hiding    | "Hide a layer"
  fix       | "The fix"
}

view Page() {
  <main>
    if not session.has_started {
      <Cover/>
      <Describing/>
    } else if session.question is some(question) {
      <TopBar stage={if question.check.hidden is none { :looks } else { :hiding }}/>
      <div class="with-trail">
        <Asking question={question} key={question.check}/>
        <Trail/>
      </div>
    } else {
      <TopBar stage={:fix}/>
      <div class="with-trail">
        <Concluding verdict={session.verdict}/>
        <Trail/>
      </div>
    }
  </main>
}

view TopBar(stage: Stage) {
  <header class="top-bar">
    <b>"Why the color " <em>"looks wrong"</em></b>
    <ol aria-label="Stages">
      for each_stage in Stage.all {
        <li aria-current={if each_stage == stage { "step" }}>
          {each_stage.title}
        </li>
      }
    </ol>
  </header>
}
