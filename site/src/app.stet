import ./canvas { PictureCanvas }
import ./order { Order, Role }
import ./spot { Picture }
import ./stack { Effect, Settings, Stack }

view Page() {
  order = Order.of(Role.all) else return
  spilled = Settings {
    edge: :short,
    shadows: Effect { blend: :multiply, is_clipped: false },
    highlights: Effect { blend: :screen, is_clipped: false },
  }

  <main>
    <h1>"Why the Color Looks Wrong"</h1>
    <PictureCanvas picture={Picture { stack: Stack { order } }} label="Correct"/>
    <PictureCanvas picture={Picture { stack: Stack { order, settings: spilled } }} label="Wrong"/>
    <PictureCanvas
      picture={Picture { stack: Stack { order, settings: spilled } }}
      label="Close"
      shot={:close_up}
    />
    <PictureCanvas
      picture={Picture { stack: Stack { order, settings: Settings { edge: :over, paper: :halo } } }}
      label="Close 2"
      shot={:close_up}
    />
  </main>
}
