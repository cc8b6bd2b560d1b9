import ./game
import ./hand
import ./result
import ./sheet { SheetOfPaper }
import ./toolbar { Toolbar }

live is_untouched = game.hole.strokes() == 0 and hand.marks.is_empty() and hand.aim is none

live advice: Text = match game.phase {
  :at_rest => if hand.aim is some(shot) { "Power {shot.power}%" } else { hand.tool.advice }
  :rolling(_) => "The paper browns where the ball goes…"
  :warming(_) => "It’s in! The whole sheet warms…"
  :revealed => result.headline(game.hole.strokes(), game.hole.course.par())
}

view Page() {
  <main class="dark desk">
    <header>
      <h1>"Golf in " <em>"Invisible Ink"</em></h1>
      <dl class="tally">
        <div><dt>"Par"</dt><dd id="par">"{game.hole.course.par()}"</dd></div>
        <div><dt>"Strokes"</dt><dd id="strokes">"{game.hole.strokes()}"</dd></div>
      </dl>
    </header>
    <div class="blotter">
      <div class="tray">
        <SheetOfPaper/>
        if @is_untouched and hand.tool == :putter { <Invitation/> }
      </div>
    </div>
    <footer><p id="advice" role="status">{@advice}</p><Toolbar/></footer>
    <aside>
      if game.phase == :revealed { <result.Guesses hole={game.hole}/> }
    </aside>
  </main>
}

view Invitation() {
  <div class="invitation">
    <h2>"This sheet isn’t blank."</h2>
    <p>"A golf course is drawn on it in lemon juice, and your brass ball is warm."</p>
    <p>"Drag back anywhere, and let go to putt."</p>
  </div>
}
