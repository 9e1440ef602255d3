// The way to hear the tree's life.
import icons { Icon }
import ./gardener
import ./life { first_year }
import ./player

pub view Years() {
  <div class="life">
    <button on.click={player.play_life(first_year(gardener.garden))}>
      <Icon name={icons.history}/>"Play its life"
    </button>
  </div>
}
