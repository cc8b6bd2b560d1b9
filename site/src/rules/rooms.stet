// Divides the sheet into crooked rooms. It takes no care to leave a way through them.
import random { Rng }
import ./paper
import ./vector { Vector }
import ./wall { Wall }

const wall_radius = 70
const doorway = 1400.0
const crookedness = 520

pub fn walls(edit rng: Rng, columns: Int, rows: Int) -> List<Wall> {
  corners = List.filled_by(columns + 1, column => List.filled_by(rows + 1, row => Vector {
    x: grid_line(edit rng, column, columns, paper.width),
    y: grid_line(edit rng, row, rows, paper.height),
  }))

  var built = List<Wall>()
  for column in 0..columns {
    for row in 0..rows {
      corner = corners[column][row]
      if column > 0 {
        built += partition(edit rng, corner, corners[column][row + 1])
      }

      if row > 0 {
        built += partition(edit rng, corner, corners[column + 1][row])
      }
    }
  }

  built
}

// The outer lines stay on the paper's edges, so that the walls reach them.
fn grid_line(edit rng: Rng, index: Int, count: Int, extent: Int) -> F64 {
  shift = if 0 < index < count { rng.between(-crookedness, crookedness) } else { 0 }
  F64(extent * index / count + shift)
}

// What stands between two rooms: nothing, a whole wall, or one with a doorway in it.
fn partition(edit rng: Rng, from: Vector, to: Vector) -> List<Wall> {
  door = min(doorway / (to - from).length(), 0.7)
  spans: List<(F64, F64)> = match rng.below(10) {
    0..=2 => []
    3..=5 => [(0.0, 1.0)]
    6 => [(door, 1.0)]
    7 => [(0.0, 1.0 - door)]
    else => [(0.0, 0.5 - door / 2.0), (0.5 + door / 2.0, 1.0)]
  }

  spans.map(((start, end)) => Wall {
    from: from.toward(to, start).point(),
    to: from.toward(to, end).point(),
    radius: wall_radius,
  })
}
