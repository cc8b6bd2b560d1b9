// The proof takes the judging's word for which lines are wrong. Here they're chosen by geometry.
import random
import ./cartographer
import ./samples { drawn }

fn is_far_from_ink(game: Play, line: Mark) -> Bool {
  line.points.all(
    it => cartographer.distance_to_ink(game.course.plan, line.subject, Vector.of(it)) > 7.0
  )
}

test "later copies, wrong lines and lines along the ball's track gain nothing" (seed: u16) {
  set_time_limit(180s)
  var rng = random.new(seed)
  game = cartographer.scribbled_game(edit rng)
  now = game.strokes()
  var padding = game.marks.map(it => Mark { ..it, strokes_seen: now })
  for subject in [Subject.wall, :slope, :sand] {
    track = game.rolls[rng.below(now)].track
    padding.push(Mark { subject, points: track, strokes_seen: now })
    stray = drawn(subject, track[0], track[track.size / 8], strokes_seen: 0)
    if is_far_from_ink(game, stray) { padding.push(stray) }
  }

  padded = Play.replay(game.course, game.marks + padding, game.rolls.map(it => it.shot))
  expect report(padded).chart() <= report(game).chart()
  for subject in [Subject.wall, :slope, :sand] {
    expect judging.charted(padded, subject).size == judging.charted(game, subject).size
  }
}
