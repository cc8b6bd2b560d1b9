import icons { Icon }
import widgets/dialog
import widgets/shortcuts
import ./keys

pub view Help() {
  var is_open = false

  <button
    class="ghost icon"
    aria-label="How to play"
    data-tip="How to play"
    on.click={@is_open = true}
  >
    <Icon name={icons.circle_question_mark}/>
  </button>
  if @is_open {
    <dialog.Dialog aria-label="How to play" on.close={@is_open = false}>
      <h2 tabindex="-1" autofocus>"How to play"</h2>
      <p>
        <strong>"Putt. "</strong>
        "Drag back anywhere on the paper, and let go. The ball browns the paper as it rolls, and "
        "brings out the ink. A long putt shows more, but every putt costs one stroke."
      </p>
      <p>
        <strong>"Guess. "</strong>
        "Between putts, pencil in the walls, slopes and hole that you can’t see yet. It’s free, and "
        "the ball takes no notice. When it drops, the whole sheet warms and your guesses are marked."
      </p>
      <p>
        <strong>"The heat sets the pencil. "</strong>
        "Once a putt browns the paper under a guessed wall or slope, that stretch is baked in, right "
        "or wrong. So is your cross, once any of the hole shows. What’s set can’t be erased or "
        "moved, and Undo goes back only as far as the last putt."
      </p>
      <p>
        <strong>"Or use the keys. "</strong>
        "Left and Right aim, Up and Down set the power, and Space putts. With a pencil, the arrows "
        "move it, and Space puts it down or lifts it. Hold Shift for small steps."
      </p>
      <shortcuts.Sheet commands={keys.listed}/>
      <footer>
        <button class="primary" on.click={@is_open = false}>"Back to the sheet"</button>
      </footer>
    </dialog.Dialog>
  }
}
