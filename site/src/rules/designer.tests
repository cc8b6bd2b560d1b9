import ./caddie

test "a round's number always gives the same course" (round: RoundNumber, sheet: Sheet) {
  expect design(round, sheet) == design(round, sheet)
}

test "other rounds and other sheets differ" {
  expect design(1, :note) != design(2, :note)
  expect design(1, :note).plan.hole != design(1, :postcard).plan.hole
}

test "the tee is in a corner, far from the hole" (round: RoundNumber, sheet: Sheet) {
  plan = design(round, sheet).plan
  expect plan.tee.x is 900 | 11_100
  expect plan.tee.y is 900 | 7100
  expect Vector.between(plan.tee, plan.hole).length() > 6500.0
  expect not plan.arrows.is_empty()
}

test "no wall covers any of the hole" (round: RoundNumber, sheet: Sheet) {
  plan = design(round, sheet).plan
  expect plan.has_room(plan.hole, layout.hole_radius)
}

test "some proposals really are rejected, and some accepted" {
  var rng = random.new(1), accepted = 0
  for _ in 0..40 {
    if Course.of(propose(edit rng, :last_will)) is not none { accepted += 1 }
  }

  expect 10 < accepted < 40
}

// A passage says nothing about slopes or sand, so this plays the holes.
test "someone who can see the course beats par" {
  set_time_limit(120s)
  hole = design(each(1, 2, 3, 4, 5000, 9999), Sheet.all[each(0..6)])
  expect caddie.route(hole).size < hole.par()
}
