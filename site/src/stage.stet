// The picture of the garden. It's in layers, so that what moves doesn't repaint what's still.
import ./geometry { height, width }
import ./handles { Handles }
import ./limbs { limbs_of }
import ./pear_tree { DottedShoots, PearTree }
import ./player
import ./preview
import ./sap { Sap }
import ./scenery { Grass, Scenery }
import ./welcome { Welcome }

pub view Stage() {
  live limbs = limbs_of(preview.shown.tree)

  // Wood that's being bent is out of its place in the loop, so it shows no sap.
  live still_limbs = @limbs.filter(limb => player.shown.tree.shoots.has(limb.shoot))

  <div class="stage">
    <Layer aria-hidden="true"><Scenery/></Layer>
    <Layer class="tree" aria-hidden="true">
      <DottedShoots shoots={preview.dotted}/>
      <PearTree garden={preview.shown} limbs={@limbs} doomed={preview.doomed}/>
    </Layer>
    <Layer aria-hidden="true"><Sap limbs={@still_limbs}/></Layer>
    <Layer aria-hidden="true"><Grass/></Layer>
    <Handles limbs={@limbs}/>
    <Welcome/>
  </div>
}

view Layer(children: view(), ...svg) {
  <svg viewBox="0 0 {width} {height}" preserveAspectRatio="xMidYMax meet" ...>children()</svg>
}
