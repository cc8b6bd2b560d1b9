// Places on the sheet of paper. They're whole numbers, so that rules about distance are exact. A
// unit is about a tenth of a pixel on a laptop, and y points down.

import json { Json }

pub const width = 12_000
pub const height = 8_000

// The sheet stands for one of 300 by 200 millimeters.
pub const millimeter = 40

pub type Across = Int where 0 <= it <= width
pub type Down = Int where 0 <= it <= height
pub type Length = Int where 0 <= it <= width

pub data Point { x: Across, y: Down }
pub Point is Json

pub fn Point.is_within(self, reach: Length, other: Point) -> Bool {
  (dx, dy) = (@x - other.x, @y - other.y)
  dx * dx + dy * dy <= reach * reach
}

expect Point { x: 10, y: 50 }.is_within(50, Point { x: 40, y: 10 })
expect not Point { x: 10, y: 50 }.is_within(49, Point { x: 40, y: 10 })

// Whether a disc of this radius, centered here, lies wholly on the paper.
pub fn Point.has_margin(self, radius: Length) -> Bool {
  radius <= @x <= width - radius and radius <= @y <= height - radius
}
