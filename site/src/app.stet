// The page: a pear tree that's trained along wires, and played by its own sap.
import icons { Icon }
import ./gardener
import ./score { voice_count }
import ./stage { Stage }

view Page() {
  <div class="page dark">
    <header>
      <h1>"Pruning a Pear Tree " <em>"Fugue"</em></h1>
      <Figures/>
    </header>
    <main>
      <Stage/>
      <div class="controls">
        <button disabled={gardener.next_year is none} on.click={gardener.pass_season()}>
          <Icon name={icons.sprout}/>"Let a season pass"
        </button>
      </div>
    </main>
  </div>
}

view Figures() {
  live tree = gardener.garden.tree

  <ul class="figures">
    <li>"Year {gardener.garden.year}"</li>
    <li>{@tree.shoots.size.with_noun("shoot", "shoots")}</li>
    <li>{voice_count(@tree).with_noun("voice", "voices")}</li>
  </ul>
}
