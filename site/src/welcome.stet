// An invitation on the bare wall, which goes once the tree has grown.
import icons { Icon }
import widgets/toasts
import ./forms { Form }
import ./gardener
import ./player

pub view Welcome() {
  if gardener.garden.year == 1 {
    <div class="welcome">
      <div class="plaque">
        <p>"Train a pear tree along the wires, and hear the sap play its branches."</p>
        <button on.click={hear_a_grown_tree()}>
          <Icon name={icons.ear}/>"Hear a grown tree first"
        </button>
      </div>
    </div>
  }
}

fn hear_a_grown_tree() {
  gardener.visit(Form.espalier.garden())
  if not player.is_playing { player.toggle() }
  toasts.show("This one is in its seventh year. Undo goes back to your own shoot.", duration: 8s)
}
