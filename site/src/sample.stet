// The framings of the fox that the page shows.
import ./fox
import ./panel { Panel }
import ./raster { Frame, rasterize }
import ./sign { Topic }
import ./spot { Picture }

pub table Shot | frame: Frame {
  wide         | Frame { scale: 2.0, width: 960, height: 720 }
  close_up     | Frame { left: 100.0, top: 126.0, scale: 5.0, width: 600, height: 450 }
  small        | Frame { scale: 1.0, width: 480, height: 360 }
}

// Whether every spot that the topic's signs are read from is somewhere in the panel.
pub fn shows(panel: Panel, topic: Topic) -> Bool {
  topic.probes().all(spot => panel.spots.has(spot))
}

pub fn draw_panel(shot: Shot) -> Panel {
  claim every topic: Topic {
    if topic.shot == shot { shows(result, topic) }
  }

  panel = rasterize(fox.drawing(), shot.frame)
  if Topic.all.any(topic => topic.shot == shot and not shows(panel, topic)) {
    panic("The drawing lacks a spot that a question depends on.")
  }

  panel
}

// Pictures with different signs are different in the very bytes that go to the canvas.
pub proof fn signs_can_be_seen(panel: Panel, topic: Topic, a: Picture, b: Picture) {
  require shows(panel, topic) and topic.sign_in(a) != topic.sign_in(b)
  claim panel.render(a) != panel.render(b)
}
