// The screen for one question.
import icons { Icon }
import ./canvas { PictureCanvas, shade_for }
import ./order { Role }
import ./question { Question }
import ./session
import ./sign { Brush }
import ./wording { caption, hint, prompt, swap_notice }

pub view Asking(question: Question) {
  live shade = shade_for(question, session.shade)

  <section class="asking">
    if question.check.hidden is some(role) { <HideFirst role={role}/> }
    <hgroup>
      <h1
        tabindex="-1"
        autofocus
        aria-describedby={if question.check.hidden is not none { "hide-first" }}
      >
        {prompt(question.check.topic)}
      </h1>
      <p>
        if session.progress.round_number() > 1 { <b>"Look at your file as it is now."</b> " " }
        {hint(question.check.topic)}
      </p>
      if question.check.topic.brush() is some(brush) { <StrokeNote brush={brush}/> }
    </hgroup>
    if @shade.swap is some(swap) { <p class="alert">{swap_notice(swap)}</p> }
    <ul class="choices" data-count={question.choices.size}>
      for choice in question.choices {
        words = caption(question.check, choice)
        <li>
          <button class="plain choice" aria-label={words} on.click={session.pick(choice.sign)}>
            <PictureCanvas
              picture={question.check.picture(choice.stack, @shade.color)}
              shot={question.check.topic.shot}
              label={words}
            />
            <span>{words}</span>
          </button>
        </li>
      }
    </ul>
    <footer>
      <button class="inked" on.click={session.go_back()}>
        <Icon name={icons.arrow_left}/>"Back"
      </button>
      <button class="inked" on.click={session.pick(none)}>"I can’t tell"</button>
      if session.progress.round_number() == 1 {
        <small>
          "If none is close, a setting that you gave us may be off. Try changing it to “Not sure”."
        </small>
      } else {
        <button class="inked" on.click={session.start_over()}>
          <Icon name={icons.rotate_ccw}/>"Start over"
        </button>
        <small>
          "If none is close, your file may have changed in a way that we didn’t expect. Start over, and describe it as it is now."
        </small>
      }
    </footer>
  </section>
}

view StrokeNote(brush: Brush) {
  color = brush.paint

  <p class="stroke">
    "Black or white paint can hide what a layer does. If your {brush.role.noun} are close to either, paint a test stroke on their layer in "
    <span class="paint">
      <span
        class="swatch"
        aria-hidden="true"
        style.background-color="rgb({color.red} {color.green} {color.blue})"
      ></span>
      <code>"#{color.hex().upper_ascii()}"</code>
    </span>
    ", from the character out onto the background. Answer about that stroke, and then undo it."
  </p>
}

view HideFirst(role: Role) {
  <div class="hide-first">
    <div class="eye" aria-hidden="true"><Icon name={icons.eye_off}/>{role.title}</div>
    <p id="hide-first">
      <b>"In your own file, hide just the {role.noun}."</b>
      " Click the eye or the tick beside that layer, and turn it back on when you’ve answered."
    </p>
  </div>
}
