// Lengths and areas are measured by counting spots. The spots depend on the course alone, so each
// counts once however many lines reach it.
import ./layout { Disc }
import ./paper { Point, millimeter }
import ./vector { Vector }
import ./wall { Wall }

// How far a line reaches, for better or for worse.
const reach = F64(8 * millimeter)

// A spot stands for a tenth of a millimeter of wall, or for a square of half a millimeter.
pub const spots_a_millimeter = 10
pub const spots_a_square_millimeter = 4
pub const square_side = 20

const post_millimeters = 10
const patch_side = 400
const squares_a_side = patch_side / square_side

// No spot is further than this from the center of its patch.
const patch_radius = 0.75 * F64(patch_side)

// Spots are grouped so that a line that's far from all of them can be passed over.
pub data Patch { center: Vector, spots: List<Vector> }

// A piece of line, and how many putts had been played when it was drawn. If just part of the piece
// counts, `only_at` has places all along that part.
pub data Stretch { from: Point, to: Point, strokes_seen: Size, only_at: List<Point>? = none }

pub fn Stretch.ends(self) -> (Point, Point) {
  if @only_at is some(places) { (places[0], places[places.size - 1]) } else { (@from, @to) }
}

pub fn Stretch.reaches(self, spot: Vector) -> Bool {
  if not passes_within(@from, @to, reach, spot) { return false }
  places = @only_at else return true
  places.any(it => passes_within(it, it, reach, spot))
}

fn passes_within(from: Point, to: Point, distance: F64, spot: Vector) -> Bool {
  (piece, offset) = (Vector.between(from, to), spot - Vector.of(from))
  fraction = if from == to { 0.0 } else { (offset.dot(piece) / piece.dot(piece)).clamp(0.0, 1.0) }
  gap = offset - piece * fraction
  gap.dot(gap) <= distance * distance
}

// How many of the spots are within reach of some stretch.
pub fn count_reached(patches: [Patch], stretches: [Stretch]) -> Int {
  claim result >= 0

  patches.sum(it => it.count_reached(stretches))
}

pub fn Patch.count_reached(self, stretches: [Stretch]) -> Int {
  near = @near(stretches)
  @spots.count(spot => near.any(it => it.reaches(spot)))
}

pub fn Patch.near(self, stretches: [Stretch]) -> List<Stretch> {
  stretches.filter(it => it.is_near(self))
}

pub fn Stretch.is_near(self, patch: Patch) -> Bool {
  passes_within(@from, @to, reach + patch_radius, patch.center)
}

// The date of the earliest stretch that reaches a spot.
pub fn first_reached(stretches: [Stretch], spot: Vector) -> Size? {
  claim is_first(result, stretches, spot)

  var first: Size? = none
  for stretch in stretches {
    if first is some(date) and date <= stretch.strokes_seen { continue }
    if stretch.reaches(spot) { first = stretch.strokes_seen }
  }

  first
}

spec fn is_first(first: Size?, stretches: [Stretch], spot: Vector) -> Bool {
  if first is some(date) {
    (any stretch in stretches { stretch.reaches(spot) and stretch.strokes_seen == date })
      and every stretch in stretches { not stretch.reaches(spot) or date <= stretch.strokes_seen }
  } else {
    every stretch in stretches { not stretch.reaches(spot) }
  }
}

pub fn whole_sheet() -> List<Patch> { patch_corners().map(square_patch) }

// The ground that any of the discs covers.
pub fn over(discs: [Disc]) -> List<Patch> {
  corners = patch_corners().filter(corner => {
    discs.any(it => corner.is_within(it.radius + 2 * patch_side, it.center))
  })

  corners.map(square_patch).map(patch => Patch {
    ..patch,
    spots: patch.spots.filter(spot => discs.any(it => it.covers(spot.point()))),
  })
}

// The middle of a wall, from one end to the other. A post has all of its spots at its center.
pub fn along(wall: Wall) -> List<Patch> {
  (from, to) = (Vector.of(wall.from), Vector.of(wall.to))
  length = if from == to { F64(post_millimeters) } else { (to - from).length() / F64(millimeter) }
  count = (length * F64(spots_a_millimeter)).round().to_int_clamped()
  spots = List.filled_by(count, i => from.toward(to, (F64(i) + 0.5) / F64(count)))
  spots.chunks(patch_side / millimeter * spots_a_millimeter)
    .map(it => { Patch { center: it[it.size / 2], spots: it } })
}

fn patch_corners() -> List<Point> {
  columns = paper.width / patch_side
  List.filled_by(columns * (paper.height / patch_side), i => {
    Point { x: i % columns * patch_side, y: i / columns * patch_side }
  })
}

fn square_patch(corner: Point) -> Patch {
  (left, top) = (corner.x / square_side, corner.y / square_side)
  Patch {
    center: Vector.of(corner) + F64(patch_side / 2),
    spots: List.filled_by(squares_a_side * squares_a_side, i => {
      spot_in_square(F64(left + i % squares_a_side), F64(top + i / squares_a_side))
    }),
  }
}

// If the spots stood in rows, a long straight line would take in a whole row or miss it. So each is
// shifted within its square, by amounts that spread evenly and line up in no direction.
fn spot_in_square(column: F64, row: F64) -> Vector {
  across = 0.618034 * row + 0.414214 * column * column
  down = 0.618034 * column + 0.732051 * row * row
  Vector { x: column + across - across.floor(), y: row + down - down.floor() } * F64(square_side)
}
