// Which paper the ball has browned. The picture and the judging of guesses both go by this.
import ./layout { Disc }
import ./paper { Length, Point }
import ./rolling { Roll }
import ./vector { Vector }

pub const narrowest = 270
pub const widest = 560

// A fast ball leaves a thin sliver, and a slow one has time to warm a wide pool.
pub fn scorch(rolled: Roll, tick: Int) -> Disc {
  require 1 <= tick < rolled.track.size
  claim result.center == rolled.track[tick] and narrowest <= result.radius <= widest

  center = rolled.track[tick]
  pace = Vector.between(rolled.track[tick - 1], center).length()
  Disc { center, radius: (F64(widest) - 28.0 * pace.sqrt()).to_int_clamped(narrowest, widest) }
}

// Whether these putts showed any paper that's within `margin` of the place. The outer fifth of a
// scorch is too faint to read, so the player gets the benefit of the doubt there.
pub fn reaches(rolls: [Roll], place: Point, margin: Length = 0) -> Bool {
  for rolled in rolls {
    for tick in 1..rolled.track.size {
      warmed = scorch(rolled, tick)
      if place.is_within(warmed.radius * 4 / 5 + margin, warmed.center) { return true }
    }
  }

  false
}
