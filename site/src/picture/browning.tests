// A sheet in play is read back beside the same sheet when it's blank and when it's finished.
import test_tabs
import ../player
import ../rules/caddie
import ../rules/designer { Sheet }
import ../rules/pencil { Subject }
import ../rules/play { Play }
import ../rules/rolling { Shot }
import ../rules/round { SavedRound }
import ../rules/samples { all_over, drawn, saved_at }

with test_tabs

// The picture and the judging may differ by less than this, which is under half a millimeter.
const leeway = 15.0

// The fraction of the way from blank to brown at which ink can be read.
const legible = 0.14

// Slow and fast putts, with bounces, and tracks that run back over each other.
const openings: List<(Int, Sheet, List<(Int, Int)>)> = [
  (1, :note, [(2700, 25)]),
  (2, :love_letter, [(450, 100), (2000, 70)]),
  (9999, :last_will, [(0, 30), (1800, 30), (0, 30), (900, 1)]),
]

// Places that are just inside and just outside the paper that the judging calls browned.
fn astride_the_edge(rolls: [Roll]) -> List<Point> {
  var places = List<Point>()
  for rolled in rolls {
    for ray in 0..40 {
      start = Vector.of(rolled.track[rolled.last_tick() * ray / 39])
      outward = Vector.at_angle(2.4 * F64(ray))
      var distance = 0.0
      while distance < 1000.0 and warmth.reaches(rolls, (start + outward * distance).point()) {
        distance += 5.0
      }

      for shift in [-50.0, -25.0, 20.0, 45.0] {
        places.push((start + outward * (distance + shift)).point())
      }
    }
  }

  places
}

fn is_on_the_edge(rolls: [Roll], place: Point) -> Bool {
  (8).any_below(i => {
    nearby = (Vector.of(place) + Vector.at_angle(0.785 * F64(i)) * leeway).point()
    warmth.reaches(rolls, nearby) != warmth.reaches(rolls, place)
  })
}

test "the paper that looks browned is the paper that's judged so, and has the finished sheet's ink" {
  set_time_limit(120s)
  (number, sheet, putts) = openings[each(0..3)]
  shots = putts.map(((bearing, power)) => Shot { bearing, power })
  fresh = Play(designer.design(number, sheet))
  route = caddie.route(fresh.course)
  (game, holed) = (caddie.played(fresh.course, shots), caddie.played(fresh.course, route))
  places = (astride_the_edge(game.rolls) + all_over()).filter(place => {
    [fresh, game, holed].all(it => player.is_in_view(it, place))
      and not is_on_the_edge(game.rolls, place)
  })

  expect places.count(it => warmth.reaches(game.rolls, it)) > 30

  blank = player.colors_at(player.resume(saved_at(number, sheet, []), browser: "blank"), places)
  shown = player.colors_at(player.resume(saved_at(number, sheet, shots)), places)
  whole = player.colors_at(player.resume(saved_at(number, sheet, route), browser: "holed"), places)
  track = game.rolls.flat_map(it => it.track)
  for i, place in places {
    share = F64(blank[i].b - shown[i].b) / F64(blank[i].b - whole[i].b)
    expect (share >= legible) == warmth.reaches(game.rolls, place)

    // Whatever shows is the finished sheet, mixed with the blank one.
    expect (F64(blank[i].r - shown[i].r) - share * F64(blank[i].r - whole[i].r)).abs() < 4.0
    if track.any(it => it.is_within(150, place)) { expect 0.85 < share < 1.02 }
    if not track.any(it => it.is_within(570, place)) { expect shown[i] == blank[i] }
  }
}

test "a blank sheet looks the same whatever course it hides" {
  set_time_limit(120s)
  (first, second) = (Play(designer.design(1, :note)), Play(designer.design(2, :last_will)))
  places = all_over().filter(it => player.is_in_view(first, it) and player.is_in_view(second, it))
  expect player.colors_at(player.resume(saved_at(1, :note, [])), places)
    == player.colors_at(player.resume(saved_at(2, :last_will, []), browser: "other"), places)
}

// On the first course, each line is right for part of its way.
test "a guess looks the same whatever course it lies over" {
  set_time_limit(120s)
  marks = [Subject.wall, :slope, :sand].map(it => {
    drawn(it, player.mm(180, 170 + 2 * Int(it)).point(), player.mm(270, 70 + 2 * Int(it)).point())
  })

  places = marks.flat_map(it => it.points)
  shown = [saved_at(1, :note, []), saved_at(2, :last_will, [])].map(it => {
    player.colors_at(player.resume(SavedRound { ..it, marks }, browser: "{it.number}"), places)
  })

  expect shown[0] == shown[1]
}
