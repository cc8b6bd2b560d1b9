import icons { Icon }
import widgets/dialog
import widgets/shortcuts
import ./keys

pub view Help() {
  var is_open = false

  <button
    class="ghost icon"
    aria-label="How to play"
    data-tip="How to play"
    on.click={@is_open = true}
  >
    <Icon name={icons.circle_question_mark}/>
  </button>
  if @is_open {
    <dialog.Dialog aria-label="How to play" on.close={@is_open = false}>
      <h2 tabindex="-1" autofocus>"How to play"</h2>
      <p>
        <strong>"Putt. "</strong>
        "Drag back anywhere on the paper, and let go. The ball browns the paper as it rolls, and "
        "brings out the ink. A long putt shows more, but every putt costs one stroke."
      </p>
      <p>
        <strong>"Aim. "</strong>
        "The dotted green line shows the way that the ball will roll. It ends in an open ring where "
        "the ball will rest, a filled ring where it will drop, or an arrowhead where it will first "
        "bounce. The rest is yours to judge. The line knows only the ink that the heat has brought "
        "out, so blank paper can still surprise you. Aiming is free."
      </p>
      <p>
        <strong>"Guess. "</strong>
        "Between putts, pencil in the walls, slopes, sand and hole that you can’t see yet. The ball "
        "takes no notice. When it drops, the whole sheet warms and your guesses are marked. Only "
        "what you drew on blank paper counts."
      </p>
      <p>
        <strong>"Chart. "</strong>
        "The sheet is 300 by 200 mm. A line is right within 6 mm of ink of its own kind, and charts "
        "what’s still blank of that ink within 8 mm. You gain a point for each 10 mm of wall, each "
        "post, and each 200 square mm of slope or sand. You lose one for each 200 square mm within "
        "8 mm of a wrong line. A place counts once, however often you go over it. The cross gains "
        "10 within 5 mm of the hole’s center, and one less for each further 5 mm or part of it. "
        "The Chart is never below 0."
      </p>
      <p>
        <strong>"Net. "</strong>
        "Each full 15 points earns one stroke back, three at most. Net is your strokes less those, "
        "and never below 1. Spare points don’t carry over to the next sheet."
      </p>
      <p>
        <strong>"The heat sets the pencil. "</strong>
        "Once a putt browns the paper under a Wall, Slope or Sand line, that stretch is baked in, "
        "right or wrong. So is your cross, once any of the hole shows. What’s set can’t be erased or "
        "moved, and Undo goes back only as far as the last putt."
      </p>
      <p>
        <strong>"Or use the keys. "</strong>
        "Left and Right aim, Up and Down set the power, and Space putts. With a pencil, the arrows "
        "move it, and Space puts it down or lifts it. Hold Shift for small steps."
      </p>
      <shortcuts.Sheet commands={keys.listed}/>
      <footer>
        <button class="primary" on.click={@is_open = false}>"Back to the sheet"</button>
      </footer>
    </dialog.Dialog>
  }
}
