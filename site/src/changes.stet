// The list of changes, with directions for someone's own painting program.
import icons { Icon }
import storage
import ./advice { as_text, clipping_reminder, instruction, reason, repeat_notice }
import ./canvas { PictureCanvas }
import ./programs { Program, directions }
import ./repair { Step }
import ./sample { Shot }
import ./session
import ./spot { Picture }
import ./verdict { Verdict }

live saved_program = storage.slot<Text>("program", Program.clip_studio.name)
live program = Program.from_name(@saved_program.value) else :clip_studio

pub view Changes(verdict: Verdict) {
  var notice = ""

  action copy_steps() {
    restart if running

    was_copied =
      await Clipboard.write(as_text(verdict, @program, last_time: session.progress.last_steps()))
    @notice = if was_copied { "Copied." } else { "This browser wouldn’t copy it." }
    await sleep(4s)
    @notice = ""
  }

  <section class="sheet changes">
    <header>
      <h2>"What to change"</h2>
      <small role="status">{@notice}</small>
      <select
        aria-label="Your painting program"
        value={@program}
        on.change={@saved_program.set(value.name)}
      >
        for choice in Program.all { <option value={choice.name}>{choice.title}</option> }
      </select>
      <button class="inked" on.click={copy_steps()}>
        <Icon name={icons.clipboard}/>"Copy the steps"
      </button>
    </header>
    <ol>
      for i, step in verdict.repair.steps key i { <StepRow step={step} number={i + 1}/> }
    </ol>
    if clipping_reminder(verdict.repair) is some(reminder) { <p class="reminder">{reminder}</p> }
    <footer>
      <button class="primary onward" on.click={session.go_on()}>
        "I’ve made these changes"<Icon name={icons.arrow_right}/>
      </button>
    </footer>
  </section>
}

view StepRow(step: Step, number: Int) {
  <li>
    <div class="words">
      <h3>{instruction(step)}</h3>
      if repeat_notice(step, session.progress.last_steps()) is some(notice) {
        <p class="again">{notice}</p>
      }
      <p>{reason(step)}</p>
      <p class="directions"><b>"In {@program.title}: "</b>{directions(step, @program)}</p>
    </div>
    <div class="step-pictures">
      <PictureCanvas
        picture={Picture { stack: step.before, shade: session.shade }}
        shot={shot_for(step)}
        width={280}
        label="Before change {number}"
      />
      <Icon name={icons.arrow_right}/>
      <PictureCanvas
        picture={Picture { stack: step.after, shade: session.shade }}
        shot={shot_for(step)}
        width={280}
        label="After change {number}"
      />
    </div>
  </li>
}

// A fringe is too thin to see in a small picture of the whole panel.
fn shot_for(step: Step) -> Shot {
  clears_halo = step.change is :set_blend(:lines, _) and step.before.settings.paper == :halo
  if clears_halo or step.change == :tuck_fills { :close_up } else { :small }
}
