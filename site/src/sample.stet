// The two framings of the fox that the page shows.
import ./fox
import ./panel { Panel }
import ./raster { Frame, rasterize }

pub table Shot | frame: Frame {
  wide         | Frame { scale: 2.0, width: 960, height: 720 }
  close_up     | Frame { left: 100.0, top: 126.0, scale: 5.0, width: 600, height: 450 }
}

pub fn draw_panel(shot: Shot) -> Panel { rasterize(fox.drawing(), shot.frame) }
