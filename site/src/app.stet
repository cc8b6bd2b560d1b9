import browser
import icons { Icon }
import widgets/toasts
import widgets/tooltips
import ./game
import ./hand
import ./help { Help }
import ./keys
import ./legend { Legend }
import ./result
import ./rules/round
import ./scorecard { Scorecard }
import ./sheet { SheetOfPaper }
import ./sound
import ./toolbar { Toolbar }

// No handler or task putts except through this one action, so the pencil and Undo never do.
claim never uses round.Round.putt except [game.putt]

live is_untouched = game.hole.strokes() == 0 and hand.marks.is_empty() and hand.aim is none

live could_start_guessing =
  game.hole.strokes() > 0 and hand.marks.is_empty() and hand.tool == :putter

live advice: Text = match game.phase {
  :at_rest if hand.aim is some(shot) => "Power {shot.power}%"
  :at_rest if hand.refused == :hole => "That cross is set: a putt has shown the hole."
  :at_rest if hand.refused is not none => "That stretch is set: a putt has browned it."
  :at_rest if @could_start_guessing =>
    "Putt again, or first pencil in a guess. Good guesses earn strokes back."
  :at_rest => hand.tool.advice
  :rolling(_) => "The paper browns where the ball goes…"
  :warming(_) => "It’s in! The whole sheet warms…"
  :revealed if game.current.is_on_last_sheet() => result.round_headline(round.total(game.scores))
  :revealed => result.headline(game.scores[game.current.earlier.size])
}

view Page() {
  <main class="dark desk" on.keydown={keys.press(event)}>
    <Masthead/>
    <div class="blotter">
      <div class="tray">
        <SheetOfPaper key={game.sheets_shown}/>
        if @is_untouched and hand.tool == :putter { <Invitation/> }
      </div>
    </div>
    <footer>
      <p
        id="advice"
        role="status"
        class.verdict={game.is_revealed}
        class.refusal={hand.refused is not none}
      >
        {@advice}
      </p>
      if game.is_revealed { <Onward/> } else { <Toolbar/> }
    </footer>
    <aside>
      if game.is_revealed { <result.Guesses hole={game.hole}/> } else { <Legend/> }
      <RoundCard/>
    </aside>
    <toasts.ToastList/>
    <tooltips.Tooltips/>
  </main>
}

view Masthead() {
  <header>
    <h1>"Golf in " <em>"Invisible Ink"</em></h1>
    <dl class="tally">
      <div><dt>"Sheet"</dt><dd>"{game.current.earlier.size + 1} of {round.sheet_count}"</dd></div>
      <div><dt>"Par"</dt><dd>"{game.hole.course.par()}"</dd></div>
      <div><dt>"Strokes"</dt><dd id="strokes">"{game.hole.strokes()}"</dd></div>
    </dl>
    <div class="extras"><SoundButton/><Help/></div>
  </header>
}

view SoundButton() {
  live label = if sound.is_muted { "Turn sound on" } else { "Turn sound off" }

  <button class="ghost icon" aria-label={@label} data-tip={@label} on.click={sound.toggle()}>
    <Icon name={if sound.is_muted { icons.volume_x } else { icons.volume_2 }}/>
  </button>
}

view Invitation() {
  <div class="invitation">
    if game.current.earlier.is_empty() {
      <h2>"This sheet isn’t blank."</h2>
      <p>"A golf course is drawn on it in lemon juice, and your brass ball is warm."</p>
      <p>"Drag back anywhere, and let go to putt."</p>
    } else {
      <h2>{game.current.sheet().title}</h2>
      <p>"Par {game.hole.course.par()}"</p>
    }
    <p>"Pencil in what you can’t see. Good guesses earn strokes back."</p>
  </div>
}

view Onward() {
  if game.current.is_on_last_sheet() {
    <button class="primary" autofocus on.click={game.new_round()}>"Play another round"</button>
  } else {
    <button class="primary" autofocus on.click={game.next_sheet()}>
      "Next sheet" <Icon name={icons.arrow_right}/>
    </button>
  }
}

view RoundCard() {
  <section>
    <h2>"Round no. {game.current.number}"</h2>
    <Scorecard scores={game.scores} current={game.current.sheet()} par={game.hole.course.par()}/>
    <div class="row round-buttons">
      <button class="ghost small" on.click={game.new_round()}>
        <Icon name={icons.shuffle}/>"New round"
      </button>
      <button class="ghost small" on.click={await copy_link()}>
        <Icon name={icons.link}/>"Copy link"
      </button>
    </div>
  </section>
}

fn copy_link() {
  if await Clipboard.write(window.location.href) {
    toasts.show("Copied. A friend who opens it gets the same six sheets.", kind: :success)
  } else {
    toasts.show("This browser wouldn’t copy it. The link is in the address bar.", kind: :error)
  }
}
