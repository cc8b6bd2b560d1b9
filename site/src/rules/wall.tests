// Its spine is 5,000 long, and runs three down for every four across.
const slanted = Wall {
  from: Point { x: 1000, y: 1000 },
  to: Point { x: 5000, y: 4000 },
  radius: 100,
}

test "a disc may touch a wall's side, but not overlap it" {
  five_hundred_aside = Point { x: 3300, y: 2100 }
  expect slanted.clears(five_hundred_aside, 400)
  expect not slanted.clears(five_hundred_aside, 401)
}

test "a wall's ends are round" {
  five_hundred_beyond = each(Point { x: 700, y: 600 }, Point { x: 5500, y: 4000 })
  expect slanted.clears(five_hundred_beyond, 400)
  expect not slanted.clears(five_hundred_beyond, 401)
}

test "a wall with no length is a post" {
  middle = Point { x: 1000, y: 1000 }
  post = Wall { from: middle, to: middle, radius: 300 }
  expect post.clears(Point { x: 1000, y: 1400 }, 100)
  expect not post.clears(Point { x: 1000, y: 1399 }, 100)
  expect not post.clears(middle, 0)
}
