// Measurements are compared with plain geometry. A quarter of a point is 50 square mm.
import math { pi }
import ./samples { at, wall_between }

fn square_millimeters(patches: [Patch], stretches: [Stretch]) -> F64 {
  F64(count_reached(patches, stretches)) / F64(spots_a_square_millimeter)
}

fn spots_of(patches: [Patch]) -> List<Vector> { patches.flat_map(it => it.spots) }

fn straight(from: Point, to: Point) -> Stretch { Stretch { from, to, strokes_seen: 0 } }

test "the sheet is 300 by 200 mm, and a line reaches no further than its edges" {
  sheet = whole_sheet()
  expect spots_of(sheet).size == 300 * 200 * spots_a_square_millimeter
  expect (square_millimeters(sheet, [straight(at(0, 0), at(12_000, 0))]) - 2400.0).abs() < 5.0
  corner = straight(at(12_000, 8000), at(12_000, 8000))
  expect (square_millimeters(sheet, [corner]) - 16.0 * pi).abs() < 5.0
}

test "every spot is close to the center of its patch" {
  for patch in whole_sheet() + along(wall_between(at(0, 8000), at(12_000, 37))) {
    expect patch.spots.all(it => (it - patch.center).length() <= patch_radius)
  }
}

test "a long line is measured well within a quarter of a point, whichever way it runs" {
  set_time_limit(120s)
  (sheet, middle) = (whole_sheet(), Vector { x: 6007.0, y: 4003.0 })
  for degrees in 0..180 {
    arm = Vector.at_angle(F64(degrees).to_radians()) * 3600.0
    line = straight((middle - arm).point(), (middle + arm).point())
    exact = 16.0 * Vector.between(line.from, line.to).length() / 40.0 + 64.0 * pi
    expect (square_millimeters(sheet, [line]) - exact).abs() < 15.0
  }
}

type Width = Int where 0 <= it < 200

test "bands across the whole sheet, which all err the same way, are still within a quarter" (
  width: Width,
) {
  bands = List.filled_by(9, i => 400 + 860 * i).flat_map(y => {
    [straight(at(0, y), at(12_000, y)), straight(at(0, y + width), at(12_000, y + width))]
  })

  exact = 9.0 * 300.0 * (16.0 + F64(width) / 40.0)
  expect (square_millimeters(whole_sheet(), bands) - exact).abs() < 25.0
}

test "so are dots all over the sheet, which have the most edge" (shift: Width) {
  places =
    List.filled_by(17 * 11, i => at(330 + shift + 660 * (i % 17), 330 + shift + 660 * (i / 17)))
  measured = square_millimeters(whole_sheet(), places.map(it => straight(it, it)))
  expect (measured - F64(places.size) * 64.0 * pi).abs() < 50.0
}

test "part of a piece reaches only from that part" {
  part = Stretch { ..straight(at(1000, 1000), at(1060, 1000)), only_at: [at(1000, 1000)] }
  expect part.reaches(Vector { x: 1319.0, y: 1000.0 })
  expect not part.reaches(Vector { x: 1321.0, y: 1000.0 })
}

test "ground that two discs share counts once" {
  discs = [at(3000, 3000), at(3400, 3000)].map(center => Disc { center, radius: 400 })
  exact = 100.0 * (4.0 * pi / 3.0 + (3.0).sqrt() / 2.0)
  expect (F64(spots_of(over(discs)).size) / F64(spots_a_square_millimeter) - exact).abs() < 5.0
}

test "a wall has its length in spots, and a post has 10 mm at its center" {
  expect spots_of(along(wall_between(at(0, 0), at(1200, 1600)))).size == 50 * spots_a_millimeter
  post = spots_of(along(wall_between(at(500, 700), at(500, 700))))
  expect post == List.filled(10 * spots_a_millimeter, Vector { x: 500.0, y: 700.0 })
}
