// The ink that the player charted turns blue. Only its hue changes, so it's as easy to read as the
// brown ink that they missed.
import browser
import ../rules/judging
import ../rules/play { Play }
import ../rules/survey
import ../rules/vector { Vector }
import ../rules/wall { Wall }
import ./drawing { Pen }

const blue = "#5590cc"

// Dark ink shows little hue, so the paper is tinted this far to each side of a wall too.
const margin = 90.0

pub fn draw(pen: Pen, game: Play) {
  tint = drawing.new_layer()
  drawing.fit(tint, drawing.frame_of(pen))
  for spot in judging.charted(game, :slope) + judging.charted(game, :sand) {
    tint_ground(tint, spot)
  }

  on_walls = Set.of(judging.charted(game, :wall).map(it => it.point()))
  for wall in game.course.plan.walls {
    spots = survey.along(wall).flat_map(it => it.spots)
    for spot in spots.filter(it => on_walls.has(it.point())) { tint_wall(tint, wall, spot) }
  }

  drawing.blend(pen, tint, :color)
}

// A spot lies anywhere in its square, so the squares are doubled to leave no gaps.
fn tint_ground(pen: Pen, spot: Vector) {
  side = F64(survey.square_side)
  pen.fill_style = blue
  pen.fill_rect(spot.x - side, spot.y - side, 2.0 * side, 2.0 * side)
}

fn tint_wall(pen: Pen, wall: Wall, spot: Vector) {
  reach = F64(wall.radius) + margin
  if wall.from == wall.to { return drawing.dot(pen, spot, reach, blue) }
  across = Vector.between(wall.from, wall.to).turned().with_length(reach)
  drawing.line(pen, [spot - across, spot + across], 24.0, blue)
}
