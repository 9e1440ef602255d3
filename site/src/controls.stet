// The two main buttons, and a line of advice beside them.
import icons { Icon }
import ./gardener
import ./growth { vigor }
import ./player

pub view Controls() {
  live units = vigor(gardener.garden.year)

  <div class="controls">
    <button class="primary play" on.click={player.toggle()}>
      if player.is_playing {
        <Icon name={icons.square}/>"Stop"
      } else {
        <Icon name={icons.play}/>"Play"
      }
    </button>
    <button disabled={gardener.forecast.is_wall_full} on.click={gardener.pass_season()}>
      <Icon name={icons.sprout}/>
      "Let a season pass"
      <span class="vigor" aria-hidden="true">
        for _ in 0..@units { <i></i> }
      </span>
    </button>
    <p class="advice" role="status">
      if player.is_playing_life {
        "This is the tree's life, a loop for each year. Stop brings back today's tree, to tend."
      } else if gardener.forecast.is_wall_full {
        "The wall has no room for {@units} more shoots. Prune a branch to make some."
      } else if gardener.garden.year == 1 and not player.is_playing {
        "One shoot, one short motif. Press Play, with your sound on, to send sap up the tree."
      } else if gardener.garden.year == 1 {
        "Now let a season pass. The dotted shoots will grow, and every fork adds a voice."
      } else {
        "The season has {@units} units of vigor. The dotted shoots show where they'll go."
      }
    </p>
  </div>
}
