// The proof that the Chart can't be padded. Whatever is right in the added line repeats an earlier
// stretch, so the gains stay as they were. No wrong stretch goes away, so the losses don't shrink.
import ./judging {
  Verdict, all_stretches, charts, spots_charted, is_traced, judge_lines, report, stretch_of,
  stretches,
}
import ./paper { Length, Point }
import ./pencil { Mark, Subject }
import ./play { Play }
import ./rolling { Roll }
import ./survey { Patch, Stretch }
import ./vector { Vector }
import ./wall { Wall }
import ./warmth

pub proof fn padding_never_raises_the_chart(before: Play, after: Play, line: Mark) {
  require has_one_more_line(before, after, line)
  require is_copied(before, line) or is_wrong(before, line) or is_on_browned_paper(before, line)
  require report(before) returns _, report(after) returns _
  require report(before).chart() returns _, report(after).chart() returns _
  claim report(after).chart() <= report(before).chart()

  // No kind of line does better, and the cross is untouched.
  for_one_kind(before, after, line, :wall)
  for_one_kind(before, after, line, :slope)
  for_one_kind(before, after, line, :sand)
}

spec fn has_one_more_line(before: Play, after: Play, line: Mark) -> Bool {
  identical(after.course, before.course)
    and identical(after.rolls, before.rolls)
    and identical(after.marks, before.marks + [line])
    and line.subject != :hole
    and every mark in after.marks { mark.strokes_seen <= after.strokes() }
}

// The copy may be drawn any number of putts later.
spec fn is_copied(game: Play, line: Mark) -> Bool {
  any mark in game.marks { is_copy_of(mark, line) }
}

spec fn is_copy_of(mark: Mark, line: Mark) -> Bool {
  mark.strokes_seen <= line.strokes_seen
    and line == Mark { ..mark, strokes_seen: line.strokes_seen }
}

spec fn is_wrong(game: Play, line: Mark) -> Bool { stretches(game, line, :right).is_empty() }

spec fn is_on_browned_paper(game: Play, line: Mark) -> Bool {
  every place in line.points { warmth.reaches(game.rolls[..line.strokes_seen], place) }
}

// Whether a stretch lies wholly on one that was drawn no later.
spec fn repeats(new: Stretch, earlier: Stretch) -> Bool {
  (new.from, new.to) == (earlier.from, earlier.to)
    and earlier.strokes_seen <= new.strokes_seen
    and if earlier.only_at is some(places) {
      new.only_at is some(fewer) and every place in fewer { places.has(place) }
    }
}

spec fn are_repeats(added: [Stretch], known: [Stretch]) -> Bool {
  every new in added {
    any earlier in known { repeats(new, earlier) }
  }
}

// Less paper is blank for a later copy, so no more of it is a guess.
proof fn copied_piece(game: Play, mark: Mark, line: Mark, index: Size, inked: [Wall]) {
  require is_copy_of(mark, line), line.strokes_seen <= game.strokes(), index < mark.points.size
  claim if stretch_of(game, line, index, inked, :right) is some(new) {
    stretch_of(game, mark, index, inked, :right) is some(earlier) and repeats(new, earlier)
  }

  prove line.piece(index) == mark.piece(index)
  prove every place: Point {
    if is_traced(game, mark, place) { is_traced(game, line, place) }
  } by {
    warmth.stays_browned(game.rolls, mark.strokes_seen, line.strokes_seen, place)
  }

  (from, to) = mark.piece(index)
  prove if is_traced(game, mark, from) { is_traced(game, line, from) }
  prove if is_traced(game, mark, to) { is_traced(game, line, to) }
  if stretch_of(game, line, index, inked, :right) is some(new) and new.only_at is some(places) {
    prove judging.steps_judged(inked, from, to, :right).has(places[0])
  }
}

proof fn copied_line(game: Play, mark: Mark, line: Mark) {
  require is_copy_of(mark, line), line.strokes_seen <= game.strokes()
  require stretches(game, line, :right) returns _, stretches(game, mark, :right) returns _
  claim are_repeats(stretches(game, line, :right), stretches(game, mark, :right))

  inked = judging.shapes(game.course.plan, mark.subject)
  prove every index in 0..mark.points.size {
    if stretch_of(game, line, index, inked, :right) is some(new) {
      stretch_of(game, mark, index, inked, :right) is some(earlier) and repeats(new, earlier)
    }
  } by {
    copied_piece(game, mark, line, index, inked)
  }
}

proof fn nothing_new_is_right(before: Play, after: Play, line: Mark, subject: Subject) {
  require has_one_more_line(before, after, line)
  require is_copied(before, line) or is_wrong(before, line) or is_on_browned_paper(before, line)
  require all_stretches(before, subject, :right) returns _,
    all_stretches(after, subject, :right) returns _
  claim are_repeats(all_stretches(after, subject, :right), all_stretches(before, subject, :right))

  known = all_stretches(before, subject, :right)
  prove every mark in before.marks {
    if mark.subject == subject { are_repeats(stretches(after, mark, :right), known) }
  }

  if line.subject == subject {
    prove every mark in before.marks {
      if is_copy_of(mark, line) { are_repeats(stretches(before, line, :right), known) }
    } by {
      copied_line(before, mark, line)
    }
  }
}

proof fn nothing_is_dropped(
  before: Play,
  after: Play,
  line: Mark,
  subject: Subject,
  verdict: Verdict,
) {
  require has_one_more_line(before, after, line)
  require all_stretches(before, subject, verdict) returns _,
    all_stretches(after, subject, verdict) returns _
  claim every stretch in all_stretches(before, subject, verdict) {
    all_stretches(after, subject, verdict).has(stretch)
  }
}

proof fn same_at_spot(
  patch: Patch,
  spot: Vector,
  rolls: [Roll],
  known: [Stretch],
  both: [Stretch],
) {
  require are_repeats(both, known), every stretch in known { both.has(stretch) }
  claim charts(both, rolls, patch, spot) == charts(known, rolls, patch, spot)

  prove every new in both {
    every earlier in known {
      if repeats(new, earlier) and judging.finds(new, rolls, spot) {
        judging.finds(earlier, rolls, spot)
      }
    }
  } by {
    if earlier.strokes_seen <= new.strokes_seen <= rolls.size
        and warmth.reaches(rolls[..earlier.strokes_seen], spot.point()) {
      warmth.stays_browned(rolls, earlier.strokes_seen, new.strokes_seen, spot.point())
    }
  }
}

proof fn repeats_chart_nothing(inked: [Patch], rolls: [Roll], known: [Stretch], both: [Stretch]) {
  require are_repeats(both, known), every stretch in known { both.has(stretch) }
  claim spots_charted(inked, rolls, both) == spots_charted(inked, rolls, known)

  prove every patch in inked {
    every spot in patch.spots {
      charts(both, rolls, patch, spot) == charts(known, rolls, patch, spot)
    }
  } by {
    same_at_spot(patch, spot, rolls, known, both)
  }
}

proof fn more_in_patch(patch: Patch, known: [Stretch], both: [Stretch]) {
  require every stretch in known { both.has(stretch) }
  claim patch.count_reached(known) <= patch.count_reached(both)
}

proof fn more_reach_more(patches: [Patch], known: [Stretch], both: [Stretch]) {
  require every stretch in known { both.has(stretch) }
  require survey.count_reached(patches, known) returns _,
    survey.count_reached(patches, both) returns _
  claim survey.count_reached(patches, known) <= survey.count_reached(patches, both)

  prove every patch in patches { patch.count_reached(known) <= patch.count_reached(both) } by {
    more_in_patch(patch, known, both)
  }
}

proof fn for_one_kind(before: Play, after: Play, line: Mark, subject: Subject) {
  require has_one_more_line(before, after, line)
  require is_copied(before, line) or is_wrong(before, line) or is_on_browned_paper(before, line)
  require judge_lines(before, subject) returns _, judge_lines(after, subject) returns _
  claim judge_lines(after, subject).points() <= judge_lines(before, subject).points()

  nothing_new_is_right(before, after, line, subject)
  nothing_is_dropped(before, after, line, subject, :right)
  nothing_is_dropped(before, after, line, subject, :wrong)
  (right, wrong) = (all_stretches(before, subject, :right), all_stretches(before, subject, :wrong))
  if right.is_empty() and wrong.is_empty() {
    prove all_stretches(after, subject, :right).is_empty()
  } else {
    if right.size > 0 { prove all_stretches(after, subject, :right).has(right[0]) }
    if wrong.size > 0 { prove all_stretches(after, subject, :wrong).has(wrong[0]) }
    inked = judging.ink(before.course.plan, subject)
    repeats_chart_nothing(inked, before.rolls, right, all_stretches(after, subject, :right))
    more_reach_more(survey.whole_sheet(), wrong, all_stretches(after, subject, :wrong))
  }
}
