// The course as the heat brings it out. It's drawn from the layout that the ball rolls on.
import browser
import math { tau }
import random
import ../rules/designer { green_radius }
import ../rules/forces
import ../rules/layout { Disc, Layout, Slope, hole_radius }
import ../rules/paper { Point }
import ../rules/vector { Vector }
import ../rules/wall { Wall }
import ./drawing { Pen, dot, line, polygon, ring }

const dark = "#47220d"
const sepia = "#74401a"
const faint = "rgb(116 64 26 / 0.5)"
const rust = "#96300f"

pub fn draw(pen: Pen, plan: Layout) {
  draw_green(pen, plan.hole)
  for slope in plan.slopes { draw_slope(pen, slope) }
  draw_sand(pen, plan.sand)
  for arrow in plan.arrows { draw_arrow(pen, arrow, plan.hole) }
  draw_hole(pen, plan.hole)
  draw_walls(pen, plan.walls)
}

// Each coat goes on every wall before the next, so that walls that meet run together.
pub fn draw_walls(pen: Pen, walls: [Wall]) {
  for wall in walls { coat(pen, wall, 75.0, "rgb(116 64 26 / 0.08)") }
  for wall in walls { coat(pen, wall, 30.0, "rgb(116 64 26 / 0.14)") }
  for wall in walls { coat(pen, wall, 0.0, dark) }
  for wall in walls { coat(pen, wall, -30.0, sepia) }
  for wall in walls { hatch(pen, wall) }
}

fn coat(pen: Pen, wall: Wall, spread: F64, color: Str) {
  radius = F64(wall.radius) + spread
  if wall.from == wall.to { return dot(pen, Vector.of(wall.from), radius, color) }
  line(pen, [Vector.of(wall.from), Vector.of(wall.to)], 2.0 * radius, color)
}

fn hatch(pen: Pen, wall: Wall) {
  (start, spine) = (Vector.of(wall.from), Vector.between(wall.from, wall.to))
  if wall.from == wall.to {
    for radius in 20..wall.radius - 40 by 60 { ring(pen, start, F64(radius), 26.0, dark) }
  }

  slant = Vector.at_angle(spine.angle() + tau / 8.0) * (F64(wall.radius) - 15.0)
  for along in 0..spine.length().to_int_clamped() by 80 {
    middle = start + spine.with_length(F64(along))
    line(pen, [middle - slant, middle + slant], 24.0, dark)
  }
}

// As on an old map, each hachure tapers downhill, and is bolder where the ground is steeper.
pub fn draw_slope(pen: Pen, slope: Slope) {
  (center, radius) = (Vector.of(slope.area.center), F64(slope.area.radius))
  tint = if slope.relief == :hill { "255 238 190" } else { "105 52 16" }
  drawing.wash(pen, center, radius, [(0.0, "rgb({tint} / 0.6)"), (1.0, "rgb({tint} / 0)")])
  for band, fraction in [0.27, 0.48, 0.69, 0.9] {
    count = (tau * radius * fraction / 115.0).to_int_clamped()
    for i in 0..count {
      outward = Vector.at_angle(tau * (F64(i) + F64(band) / 2.0) / F64(count))
      middle = center + outward * (radius * fraction)
      down = forces.pull(slope, middle).with_length(radius * 0.09)
      side = down.turned().with_length(8.0 + 18.0 * forces.steepness(fraction))
      polygon(pen, [middle - down - side, middle - down + side, middle + down], sepia)
    }
  }
}

pub fn draw_sand(pen: Pen, patches: [Disc]) {
  var rng = random.new(2)
  for patch in patches { dot(pen, Vector.of(patch.center), F64(patch.radius), sepia) }
  for patch in patches {
    dot(pen, Vector.of(patch.center), F64(patch.radius) - 14.0, "#eccb8d")
  }

  for patch in patches {
    for _ in 0..patch.radius * patch.radius / 1300 {
      offset = Vector.at_angle(rng.float() * tau) * (rng.float().sqrt() * F64(patch.radius - 30))
      dot(pen, Vector.of(patch.center) + offset, 7.0 + 8.0 * rng.float(), sepia)
    }
  }
}

pub fn draw_arrow(pen: Pen, place: Point, hole: Point) {
  pen.save()
  pen.translate(place.x, place.y)
  pen.rotate(Vector.between(place, hole).angle())
  line(pen, [Vector { x: -220.0 }, Vector { x: 160.0 }], 30.0, rust)
  for side in [-1.0, 1.0] {
    polygon(
      pen,
      [
        Vector { x: 300.0 },
        Vector { x: 90.0, y: 85.0 * side },
        Vector { x: 135.0, y: -6.0 * side },
      ],
      rust,
    )
    for x in [-220.0, -160.0, -100.0] {
      line(pen, [Vector { x }, Vector { x: x - 65.0, y: 65.0 * side }], 20.0, rust)
    }
  }

  pen.restore()
}

// The rings crowd together toward the hole, and the spokes between them aim at it.
fn draw_green(pen: Pen, hole: Point) {
  (center, radius) = (Vector.of(hole), F64(green_radius))
  dot(pen, center, radius, "rgb(110 115 35 / 0.2)")
  for fraction in [0.54, 0.74, 0.96, 1.0] { ring(pen, center, radius * fraction, 14.0, sepia) }
  for spoke in 0..32 {
    outward = Vector.at_angle(tau * F64(spoke) / 32.0) * radius
    inner = if spoke % 4 == 0 { 0.54 } else { 0.87 }
    line(pen, [center + outward * inner, center + outward * 0.96], 14.0, faint)
  }
}

pub fn draw_hole(pen: Pen, hole: Point) {
  drawing.upright_at(pen, Vector.of(hole), () => {
    for radius in [260.0, 410.0] { ring(pen, Vector {}, radius, 18.0, sepia) }
    top = Vector { y: -680.0 }
    polygon(pen, [top, Vector { x: 400.0, y: -555.0 }, Vector { y: -430.0 }], rust)
    line(pen, [Vector {}, top], 28.0, dark)
    dot(pen, Vector {}, F64(hole_radius), "#1c0d05")
  })
}
