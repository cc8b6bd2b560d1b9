// Small layouts that are simple enough to work out by hand.
import ./layout { Layout }
import ./paper { Across, Down, Point }
import ./wall { Wall }

pub fn at(x: Across, y: Down) -> Point { Point { x, y } }

pub fn wall_between(from: Point, to: Point) -> Wall { Wall { from, to, radius: 60 } }

pub fn lawn(walls: List<Wall> = []) -> Layout {
  Layout { tee: at(1000, 4000), hole: at(11_000, 1000), walls }
}
