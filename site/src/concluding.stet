// A round's last screen, which has one of three endings.
import icons { Icon }
import extra/zoomable { Zoom, Zoomable }
import ./advice { headline, thing_to_check }
import ./canvas { PictureCanvas }
import ./changes { Changes }
import ./repair { Repair }
import ./session
import ./spot { Picture }
import ./stack { Stack }
import ./stack_list { StackList }
import ./verdict { Doubt, Verdict }

const likeliest_note =
  "Wherever you weren’t sure, “Your stack” has the likeliest setting that fits your answers."

pub view Concluding(verdict: Verdict) {
  ending = verdict.ending(session.inquiry.answers)
  title = headline(session.progress.round_number(), ending)

  <div class="concluding">
    match ending {
      :changes(_) => <WithChanges verdict={verdict} title={title}/>
      :no_changes => <WithNoChanges verdict={verdict} title={title}/>
      :inconclusive => <Inconclusive verdict={verdict} title={title}/>
    }
    <footer>
      <button class="inked" on.click={session.go_back()}>
        <Icon name={icons.arrow_left}/>"Back"
      </button>
      <button class="inked" on.click={session.start_over()}>
        <Icon name={icons.rotate_ccw}/>"Start over"
      </button>
    </footer>
  </div>
}

view WithChanges(verdict: Verdict, title: Str) {
  plan = verdict.repair

  <hgroup>
    <Heading title={title}/>
    <p>
      "Here’s our fox in your stack, and in the corrected one. Zoom in on either to compare them."
    </p>
  </hgroup>
  <AnyDisagreement/>
  <BeforeAndAfter plan={plan}/>
  <Changes verdict={verdict}/>
  <div class="pair stacks">
    <StackList title="Your stack" stack={plan.start} plan={plan}/>
    <StackList title="Corrected stack" stack={plan.end} plan={plan} is_corrected/>
  </div>
  <small class="muted">{likeliest_note}</small>
  <AnyDoubts doubts={verdict.doubts}/>
}

view WithNoChanges(verdict: Verdict, title: Str) {
  <hgroup><Heading title={title}/></hgroup>
  <AnyDisagreement/>
  <Unchanged verdict={verdict}/>
  <AnyDoubts doubts={verdict.doubts}/>
  <OutOfSight/>
}

view Inconclusive(verdict: Verdict, title: Str) {
  <hgroup><Heading title={title}/></hgroup>
  <Doubts title="What to check" doubts={verdict.doubts}>
    "Any of these could be the trouble. To narrow it down, go back to a question that you skipped, by choosing an “I can’t tell” in your answers."
  </Doubts>
  <AnyDisagreement/>
  <Unchanged verdict={verdict}/>
  <OutOfSight/>
}

view Heading(title: Str) { <h1 tabindex="-1" autofocus>{title}</h1> }

view AnyDisagreement() {
  if session.inquiry.was_look_overruled {
    <p class="alert warning">
      "What you saw with the line art hidden doesn’t fit the edges that you picked earlier. We went by the hidden line art, which is easier to judge."
    </p>
  }
}

view BeforeAndAfter(plan: Repair) {
  // The two frames share this, so they always show the same part of the panel.
  var zoom = Zoom()

  <div class="pair">
    <Zoomed label="Before" stack={plan.start} zoom={edit @zoom}/>
    <Zoomed label="After" stack={plan.end} zoom={edit @zoom}/>
  </div>
}

// One picture and one stack, since there's nothing to compare them with.
view Unchanged(verdict: Verdict) {
  var zoom = Zoom()
  plan = verdict.repair

  <div class="pair stacks unchanged">
    <Zoomed label="Our fox in your stack" stack={plan.start} zoom={edit @zoom}/>
    <StackList title="Your stack" stack={plan.start} plan={plan}/>
  </div>
  <small class="muted">
    {likeliest_note}
    // The doubt about the order names the corrected stack, which isn't drawn here.
    if verdict.doubts.has(:order) { " It needs no changes, so it’s also the corrected stack." }
  </small>
}

view Zoomed(label: Str, stack: Stack, edit zoom: Zoom) {
  picture = Picture { stack, shade: session.shade }

  <figure data-side={label}>
    <Zoomable label={label} zoom={edit @zoom} most={4.0}>
      <PictureCanvas picture={picture} width={960} label="The sample panel: {label}"/>
    </Zoomable>
    <figcaption class="caption">{label}</figcaption>
  </figure>
}

view AnyDoubts(doubts: [Doubt]) {
  if not doubts.is_empty() {
    <Doubts title="If it still looks wrong" doubts={doubts}>
      "Your answers also fit some less likely stacks, which these would take care of."
    </Doubts>
  }
}

view Doubts(title: Str, doubts: [Doubt], children: view()) {
  <section class="doubts">
    <h2>{title}</h2>
    <p>children()</p>
    <ul>
      for i, doubt in doubts key i { <li>{thing_to_check(doubt)}</li> }
    </ul>
  </section>
}

view OutOfSight() {
  <p>
    "This page can’t see opacity, masks, groups, or scenery that shares the flats’ layer. If it still looks wrong, check those."
  </p>
}
