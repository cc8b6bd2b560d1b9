// Small layouts that are simple enough to work out by hand.
import ./designer { RoundNumber, Sheet }
import ./layout { Layout }
import ./paper { Across, Down, Point }
import ./pencil { Mark, Subject }
import ./rolling { Shot }
import ./round { SavedRound, Score }
import ./wall { Wall }

pub fn at(x: Across, y: Down) -> Point { Point { x, y } }

pub fn wall_between(from: Point, to: Point) -> Wall { Wall { from, to, radius: 60 } }

pub fn lawn(walls: List<Wall> = []) -> Layout {
  Layout { tee: at(1000, 4000), hole: at(11_000, 1000), walls }
}

pub fn drawn(subject: Subject, from: Point, to: Point, strokes_seen: Size = 0) -> Mark {
  var mark = Mark { subject, points: [from], strokes_seen }
  mark.drag_to(to)
  mark
}

// A round that has got as far as this sheet, and these putts on it.
pub fn saved_at(number: RoundNumber, sheet: Sheet, shots: [Shot]) -> SavedRound {
  earlier = List.filled(Int(sheet), Score { par: 5, strokes: 5, pencil: none })
  SavedRound { number, earlier, shots, marks: [] }
}

// What the first edition wrote for a shelf that had just `saved_at(number, sheet, shots)`.
pub fn first_edition_text(number: RoundNumber, sheet: Sheet, shots: [Shot]) -> Text {
  earlier = List.filled(Int(sheet), Text(`{"par":5,"strokes":5,"pencil":null}`)).join(",")
  putts = shots.map(it => "\{\"bearing\":{it.bearing},\"power\":{it.power}}").join(",")
  """
    \{"rounds":[\{"number":{number},"earlier":[{earlier}],"shots":[{putts}],"marks":[]}]}
    """
}

// A grid that covers the sheet.
pub fn all_over() -> List<Point> {
  List.filled_by(24 * 16, i => at(250 + 500 * (i % 24), 250 + 500 * (i / 24)))
}
