// The dialog that explains the tree.
import icons { Icon }
import widgets/dialog
import widgets/shortcuts
import ./commands
import ./fruit { light_to_ripen }
import ./garden { most_years }

pub view HelpButton() {
  var is_open = false

  <button
    class="ghost icon"
    aria-label="How it works"
    data-tip="How it works"
    on.click={@is_open = true}
  >
    <Icon name={icons.info}/>
  </button>
  if @is_open {
    <dialog.Dialog class="help" aria-label="How the tree plays" on.close={@is_open = false}>
      <h2 tabindex="-1" autofocus>"How the tree plays"</h2>
      <Lessons/>
      <h3>"Keys"</h3>
      <p>"Tab to the tree, and the arrow keys choose a shoot."</p>
      <shortcuts.Sheet commands={commands.commands}/>
      <footer><button on.click={@is_open = false}>"Back to the garden"</button></footer>
    </dialog.Dialog>
  }
}

view Lessons() {
  <p>
    <strong>"Sap. "</strong>
    "A pulse rises from the ground and divides at every fork. Each shoot plays the motif as the "
    "pulse runs along it, a note to a leaf. Its wire gives the pitch, and steeper wood plays faster."
  </p>
  <p>
    <strong>"Vigor. "</strong>
    "A season has a few units, and each grows one shoot. They go to the buds that are high, steep "
    "and in good light, so the top of the tree starves the bottom. Shaded shoots also play softly."
  </p>
  <p>
    <strong>"Tending. "</strong>
    "A tie or a season starts a new loop. A cut silences that branch at once, while the rest play on."
  </p>
  <p>
    <strong>"Notching. "</strong>
    "Choose a shoot and notch one of its five buds, and that bud grows next season, however low or "
    "shaded it is. It needs a free peg of its own and takes one unit of vigor, so a season has no "
    "more notches than units. Among the dotted shoots, a notched bud is a blue arrowhead. Press its "
    "button again to take the notch away."
  </p>
  <p>
    "A notch moves with its shoot in a tie, and keeps its heading. It's forgotten if that shoot is "
    "cut away, or if a tie leaves its peg off the wall, taken, or an earlier notch's. None outlasts "
    "the season."
  </p>
  <p>
    <strong>"Waking. "</strong>
    "Next season, each cut sends one unit of vigor to a bud on the shoot that it was made from, or "
    "else on the nearest shoot on the way down that has a bud with a free peg. A bud that would put "
    "back a shoot cut this year doesn't count. If no bud counts, the cut wakes nothing. "
    "Among the dotted shoots, a woken bud is solid gold."
  </p>
  <p>
    "Cuts are served after any notches, earliest first, while the vigor lasts, and none waits for "
    "another year. The units that are left are shared as usual, and may put a cut shoot back. A cut "
    "moves with its shoot in a tie, and is forgotten if that shoot is cut away."
  </p>
  <p>
    <strong>"Its life. "</strong>
    "Each year is remembered as you left it, up to {most_years} with today. Play its life gives a "
    "loop of each, in today's music, and the row of years starts it from any of them."
  </p>
  <p>
    <strong>"Pears. "</strong>
    "A level shoot that's two years old and has {light_to_ripen}% of the light bears a pear, which "
    "rings like a bell."
  </p>
}
