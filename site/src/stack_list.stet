// A stack, drawn as a painting program's layers panel, with what the repair changes marked.
import ./canvas { LayerCanvas }
import ./dial { dials_of }
import ./order { Role }
import ./repair { Repair }
import ./session
import ./stack { Stack }

pub view StackList(title: Str, stack: Stack, plan: Repair, is_corrected: Bool = false) {
  <section class="sheet" class.corrected={is_corrected} aria-label={title}>
    <h2>{title}</h2>
    <ol>
      for role in stack.order.roles {
        <li class.clipped={stack.settings.is_clipped(role)}>
          <LayerCanvas role={role} settings={stack.settings} shade={session.shade}/>
          <div>
            <b>{role.title}</b>
            <div class="tags">
              if is_moved(role, plan) {
                <mark>
                  if is_corrected { "Moved" } else { "Out of place" }
                </mark>
              }
              for dial in dials_of(role) {
                setting = dial.read(stack.settings)
                if dial.read(plan.start.settings) == dial.read(plan.end.settings) {
                  <span>{setting.title}</span>
                } else {
                  <mark>{setting.title}</mark>
                }
              }
            </div>
          </div>
        </li>
      }
    </ol>
  </section>
}

fn is_moved(role: Role, plan: Repair) -> Bool {
  plan.steps.any(step => step.change is :move(moved, _) and moved == role)
}
