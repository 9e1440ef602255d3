// The button that plays the tree's life, and the row of its years.
import icons { Icon }
import widgets/list_keys
import ./gardener
import ./life { first_year }
import ./player

live first = first_year(gardener.garden)
live count = gardener.garden.past.size + 1
live playing: Int? = if player.is_playing_life { player.shown.year } else { none }

// The row is one stop for Tab, at the year that last had the focus.
var focused = 0
live tab_stop = @focused.clamp(@first, gardener.garden.year)

fn year_id(year: Int) -> HtmlName { "year-{year}" }

fn press_key(event: KeyEvent) {
  if event.alt or event.ctrl or event.meta { return }
  move = list_keys.move_for(event.key, :row) else return
  next = list_keys.item_after(move, Size(@tab_stop - @first), @count, :wrap, _ => true) else return
  event.prevent_default()
  Window.focus(year_id(@first + next))
}

pub view Years() {
  <div class="life">
    <button on.click={player.play_life(@first)}><Icon name={icons.history}/>"Play its life"</button>
    <div id="years" role="toolbar" aria-label="The years of its life" on.keydown={press_key(event)}>
      for year in @first..=gardener.garden.year {
        <button
          id={year_id(year)}
          class="ghost"
          aria-label="Play from year {year}"
          aria-current={year == @playing}
          tabindex={if year == @tab_stop { 0 } else { -1 }}
          on.focus={@focused = year}
          on.click={player.play_life(year)}
        >
          "{year}"
        </button>
      }
    </div>
  </div>
}
