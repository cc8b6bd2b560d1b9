import test_tabs { TestColor }
import ../player { mm, opening, tap }
import ../rules/round { SavedRound }
import ../rules/samples { drawn, saved_at }

with test_tabs

fn is_blue(color: TestColor) -> Bool { color.b > color.r + 30 }

fn brightness(color: TestColor) -> Int {
  (30 * Int(color.r) + 59 * Int(color.g) + 11 * Int(color.b)) / 100
}

test "just the charted ink turns blue, and stays as light or as dark as it was" {
  set_time_limit(120s)
  marks = [
    drawn(:wall, mm(215, 130).point(), mm(215, 160).point()),
    drawn(:wall, mm(223, 118).point(), mm(223, 122).point()),
    drawn(:sand, mm(172, 170).point(), mm(200, 162).point()),
    drawn(:slope, mm(240, 96).point(), mm(284, 96).point(), strokes_seen: 1),
  ]

  // On the wall, the post, the sand and the hill.
  charted = [mm(210, 125), mm(210, 164), mm(230, 120), mm(186, 170), mm(275, 92), mm(275, 102)]

  // Further along the wall, off the sand, further up the hill, and where the hill was showing.
  missed = [mm(210, 121), mm(210, 169), mm(166, 172), mm(275, 86), mm(246, 92)]
  places = (charted[..] + missed).map(it => it.point())
  holed = saved_at(1, :note, [opening, tap, tap])
  plain = player.colors_at(player.resume(holed, browser: "plain"), places)
  shown = player.colors_at(player.resume(SavedRound { ..holed, marks }), places)
  expect shown[..charted.size].all(is_blue) and not plain.any(is_blue)
  expect shown[charted.size..] == plain[charted.size..]
  for i, color in shown { expect (brightness(color) - brightness(plain[i])).abs() <= 3 }
}
