// The first screen, which asks about someone's layers.
import icons { Icon }
import extra/sortable { Sortable }
import ./canvas { LayerCanvas, PictureCanvas }
import ./color { Color }
import ./dial { Dial, Setting, dials_of }
import ./order { Order, Role }
import ./session
import ./spot { Picture }

table purpose(role: Role) -> Str {
  :lines      => "The ink drawing"
  :highlights => "Light, brushed on top"
  :shadows    => "Shade, brushed on top"
  :flats      => "The plain base colors"
  :background => "The scene behind"
}

pub view Describing() {
  <div class="describing">
    <section class="sheet form" aria-labelledby="form-title">
      <h2 id="form-title">"First, tell us about your layers"</h2>
      <p class="muted">
        "Fill in what you know. “Not sure” is a fine answer: that’s what the pictures are for."
      </p>
      <LayerChoices/>
      <OrderChoice/>
      <LayerList/>
      <Glossary/>
      <footer>
        <button class="primary onward" on.click={session.start()}>
          "Show me the pictures"<Icon name={icons.arrow_right}/>
        </button>
      </footer>
    </section>
    <Preview/>
  </div>
}

view LayerChoices() {
  <fieldset class="extras">
    <legend>"Besides line art and flat colors, I have"</legend>
    for role in [Role.shadows, Role.highlights, Role.background] {
      <label>
        <input
          type="checkbox"
          checked={session.description.order.has(role)}
          on.change={session.set_layer(role, checked)}
        />
        {role.title}
      </label>
    }
  </fieldset>
}

view LayerList() {
  fn reorder(move: sortable.Move<Role>) {
    var roles = copy session.description.order.roles
    move.apply(edit roles, role => role)
    session.set_order(Order.of(roles) else return)
  }

  <Sortable
    class="layer-list"
    items={session.description.order.roles}
    id={role => role}
    name={role => role.title}
    label="Your layers, from the top down"
    on.move={reorder(value)}
  >
    view row(role) { <LayerRow role={role}/> }
  </Sortable>
}

view OrderChoice() {
  <div class="order-note">
    <label>
      <input
        type="checkbox"
        checked={session.description.is_order_known}
        on.change={
          if checked {
            session.set_order(session.description.order)
          } else {
            session.forget_order()
          }
        }
      />
      "My layers are in the order below"
    </label>
    <small>
      if session.description.is_order_known {
        "We’ll take your word for it, with the top layer first."
      } else {
        "Drag them to match yours, or we’ll try every order."
      }
    </small>
  </div>
}

view LayerRow(role: Role) {
  <div class="layer-row">
    <LayerCanvas
      role={role}
      settings={session.description.assumed().settings}
      shade={session.shade}
    />
    <div class="layer-name"><b>{role.title}</b><small>{purpose(role)}</small></div>
    if role == :shadows { <ShadeField/> }
    <div class="dials">
      // No layers panel says where the fills end, so that's left to the pictures.
      for dial in dials_of(role) if dial != :edge { <DialField dial={dial}/> }
    </div>
  </div>
}

view ShadeField() {
  fn choose(code: Str) {
    session.set_shade(Color.from_hex(code.replace("#", "")) else return)
  }

  <label class="shade">
    "Paint color"
    <input type="color" value="#{session.shade.hex()}" on.input={choose(value)}/>
  </label>
}

view DialField(dial: Dial) {
  live chosen: Text = session.description.setting(dial)?.name else "unsure"

  <label class.told={@chosen != "unsure"}>
    {dial.title}
    <select
      aria-label="{dial.role.title}: {dial.title}"
      value={@chosen}
      on.change={session.tell(dial, Setting.from_name(value))}
    >
      <option value="unsure">"Not sure"</option>
      for option in dial.options() { <option value={option.name}>{option.title}</option> }
    </select>
  </label>
}

view Glossary() {
  <details>
    <summary>"What do these words mean?"</summary>
    <dl>
      <dt>"Blend mode"</dt>
      <dd>
        "How a layer mixes with what’s below it. Normal covers it, Multiply darkens it, and Screen lightens it."
      </dd>
      <dt>"Clipping"</dt>
      <dd>
        "A clipped layer only shows where the layer under it has paint. Most programs mark it with a small arrow or a colored bar."
      </dd>
      <dt>"Between the lines"</dt>
      <dd>
        "Lines drawn on a new layer are transparent. A scan or a photo has white paper, and erasing that with a magic wand can leave some behind."
      </dd>
    </dl>
  </details>
}

// The layers pulled apart like sheets of glass, over the picture that they make.
view Preview() {
  live stack = session.description.assumed()

  <aside class="preview" aria-label="Our sample, stacked like yours">
    <p>
      <b>"Layers are stacked sheets."</b>
      " You look down through them, so whatever is higher covers or tints what’s below."
    </p>
    <div class="exploded" aria-hidden="true" style.--count="{@stack.order.roles.size}">
      for role in Role.all {
        depth = @stack.order.roles.find(role) else continue
        <div class="pane" style.--depth="{depth}">
          <LayerCanvas role={role} settings={@stack.settings} shade={session.shade} width={360}/>
          <span>{role.title}</span>
        </div>
      }
    </div>
    <figure>
      <PictureCanvas
        picture={Picture { stack: @stack, shade: session.shade }}
        shot={:small}
        width={480}
        label="The sample panel, stacked as you’ve described"
      />
      <figcaption>
        "Our sample, stacked as you’ve said, with the usual settings for the rest."
      </figcaption>
    </figure>
  </aside>
}
