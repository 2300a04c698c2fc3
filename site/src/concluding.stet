// A round's last screen: before and after, the changes, and the two stacks. With no changes, it has
// one picture and one stack.
import icons { Icon }
import extra/zoomable { Zoom, Zoomable }
import ./advice { headline, instruction, reason, thing_to_check }
import ./canvas { PictureCanvas }
import ./changes { Changes }
import ./repair { Repair, Step }
import ./sample { Shot }
import ./session
import ./spot { Picture }
import ./stack { Stack }
import ./stack_list { StackList }
import ./verdict { Doubt, Verdict }

pub view Concluding(verdict: Verdict) {
  plan = verdict.repair
  is_inconclusive = verdict.is_inconclusive(session.inquiry.answers)

  <div class="concluding">
    <hgroup>
      <h1 tabindex="-1" autofocus>
        if is_inconclusive {
          "We couldn’t narrow it down"
        } else {
          {headline(session.progress.round_number(), plan.steps.size)}
        }
      </h1>
      if not plan.steps.is_empty() {
        <p>
          "Here’s our fox in your stack, and in the corrected one. Zoom in on either to compare them."
        </p>
      }
    </hgroup>
    if is_inconclusive {
      <Doubts title="What to check" doubts={verdict.doubts}>
        "Any of these could be the trouble. To narrow it down, go back to a question that you skipped, by choosing an “I can’t tell” in your answers."
      </Doubts>
    }
    if session.inquiry.was_look_overruled {
      <p class="alert warning">
        "What you saw with the line art hidden doesn’t fit the edges that you picked earlier. We went by the hidden line art, which is easier to judge."
      </p>
    }
    if plan.steps.is_empty() {
      <Unchanged plan={plan}/>
    } else {
      <BeforeAndAfter plan={plan}/>
      <Changes verdict={verdict}/>
      <div class="pair stacks">
        <StackList title="Your stack" stack={plan.start} plan={plan}/>
        <StackList title="Corrected stack" stack={plan.end} plan={plan} is_corrected/>
      </div>
    }
    <small class="muted">
      "Wherever you weren’t sure, “Your stack” has the likeliest setting that fits your answers."
      // The doubt about the order names the corrected stack, which isn't drawn here.
      if plan.steps.is_empty() and verdict.doubts.has(:order) {
        " It needs no changes, so it’s also the corrected stack."
      }
    </small>
    if not verdict.doubts.is_empty() and not is_inconclusive {
      <Doubts title="If it still looks wrong" doubts={verdict.doubts}>
        "Your answers also fit some less likely stacks, which these would take care of."
      </Doubts>
    }
    if plan.steps.is_empty() {
      <p>
        "This page can’t see opacity, masks, groups, or scenery that shares the flats’ layer. If it still looks wrong, check those."
      </p>
    }
    <footer>
      <button class="inked" on.click={session.go_back()}>
        <Icon name={icons.arrow_left}/>"Back"
      </button>
      <button class="inked" on.click={session.start_over()}>
        <Icon name={icons.rotate_ccw}/>"Start over"
      </button>
    </footer>
  </div>
}

view BeforeAndAfter(plan: Repair) {
  // The two frames share this, so they always show the same part of the panel.
  var zoom = Zoom()

  <div class="pair">
    <Zoomed label="Before" stack={plan.start} zoom={edit @zoom}/>
    <Zoomed label="After" stack={plan.end} zoom={edit @zoom}/>
  </div>
}

view Unchanged(plan: Repair) {
  var zoom = Zoom()

  <div class="pair stacks unchanged">
    <Zoomed label="Our fox in your stack" stack={plan.start} zoom={edit @zoom}/>
    <StackList title="Your stack" stack={plan.start} plan={plan}/>
  </div>
}

view Zoomed(label: Str, stack: Stack, edit zoom: Zoom) {
  picture = Picture { stack, shade: session.shade }

  <figure data-side={label}>
    <Zoomable label={label} zoom={edit @zoom} most={4.0}>
      <PictureCanvas picture={picture} width={960} label="The sample panel: {label}"/>
    </Zoomable>
    <figcaption class="caption">{label}</figcaption>
  </figure>
}

view Doubts(title: Str, doubts: [Doubt], children: view()) {
  <section class="doubts">
    <h2>{title}</h2>
    <p>children()</p>
    <ul>
      for i, doubt in doubts key i { <li>{thing_to_check(doubt)}</li> }
    </ul>
  </section>
}
