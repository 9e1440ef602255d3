// The page: a pear tree that's trained along wires, and played by its own sap.
import icons { Icon }
import site
import widgets/toasts
import widgets/tooltips
import ./commands
import ./controls { Controls }
import ./fruit { pear_count }
import ./gardener
import ./help { HelpButton }
import ./music_cards { MotifCard, SoundCard }
import ./nursery { NurseryButton }
import ./roll { Roll }
import ./score { voice_count }
import ./sharing { ShareButton }
import ./shoot_card { ShootCard }
import ./speaker { BrowserSpeaker, Speaker }
import ./stage { Stage }
import ./player
import ./years { Years }

const config = site.Config { base: "./" }

with Speaker = BrowserSpeaker {}

// Only a cut hushes single shoots, and only the player starts a note.
claim never uses Speaker.hush except [gardener.prune]
claim never uses Speaker.play except [player.hand_over, player.try_note]

view Page() {
  <div class="page dark" on.keydown={commands.press(event)}>
    <header>
      <h1>"Pruning a Pear Tree " <em>"Fugue"</em></h1>
      <Figures/>
      <Tools/>
    </header>
    <main>
      <Stage/>
      <Controls/>
      <Years/>
      <Roll/>
    </main>
    <aside>
      <ShootCard/>
      <MotifCard/>
      <SoundCard/>
    </aside>
    <toasts.ToastList/>
    <tooltips.Tooltips/>
  </div>
}

view Figures() {
  live tree = player.shown.tree
  live pears = pear_count(player.shown)

  <ul class="figures">
    <li>"Year {player.shown.year}"</li>
    <li>{@tree.shoots.size.with_noun("shoot", "shoots")}</li>
    <li>{voice_count(@tree).with_noun("voice", "voices")}</li>
    if @pears > 0 { <li>{@pears.with_noun("pear", "pears")}</li> }
  </ul>
}

view Tools() {
  <div class="tools">
    <button
      class="ghost icon"
      aria-label="Undo"
      data-tip="Undo"
      disabled={not gardener.can_undo}
      on.click={gardener.step_back()}
    >
      <Icon name={icons.undo_2}/>
    </button>
    <button
      class="ghost icon"
      aria-label="Redo"
      data-tip="Redo"
      disabled={not gardener.can_redo}
      on.click={gardener.step_forward()}
    >
      <Icon name={icons.redo_2}/>
    </button>
    <NurseryButton/>
    <ShareButton/>
    <HelpButton/>
  </div>
}
