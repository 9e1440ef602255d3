// The pulses of sap, and the leaves that light up as they sound.
import ./gardener
import ./limbs { Leaf, Limb }
import ./motif { Motif }
import ./pear_tree { leaf_shape }
import ./player
import ./score { reaches_fork, reaches_tip }

// How long wood and leaves go on glowing after the pulse has passed.
const afterglow_ticks = 6.0

pub view Sap(limbs: [Limb]) {
  <defs>
    <radialGradient id="halo">
      <stop offset="0" stop-color="#fff3c4" stop-opacity="0.9"/>
      <stop offset="0.3" stop-color="#ffc24d" stop-opacity="0.4"/>
      <stop offset="1" stop-color="#ffa52e" stop-opacity="0"/>
    </radialGradient>
  </defs>
  if player.playhead is some(tick) {
    for limb in limbs {
      <LimbSap limb={limb} motif={gardener.garden.motif} tick={tick}/>
    }
  }
}

view LimbSap(limb: Limb, motif: Motif, tick: F64) {
  live start = F64(reaches_fork(limb.shoot, motif))
  live end = F64(reaches_tip(limb.shoot, motif))
  live leaves = limb.leaves(motif)
  live path = limb.curve.path()

  if @start <= tick < @end + afterglow_ticks {
    progress = min((tick - @start) / (@end - @start), 1.0)
    <path
      class="trail"
      d={@path}
      pathLength="1"
      stroke-dasharray="{progress} 2"
      opacity={glow(tick - @end)}
    />
    for leaf in @leaves {
      age = tick - @start - F64(leaf.step * limb.shoot.heading().slope.ticks_per_step)
      if 0.0 <= age < afterglow_ticks { <LitLeaf leaf={leaf} age={age}/> }
    }
    if tick < @end {
      bead = limb.curve.at(progress)
      <g class="pulse" transform="translate({bead.coordinates()})">
        <circle r="30" fill="url(#halo)"/>
        <circle r="4.5"/>
      </g>
    }
  }
}

fn glow(age: F64) -> F64 { (1.0 - age / afterglow_ticks).clamp(0.0, 1.0) }

view LitLeaf(leaf: Leaf, age: F64) {
  <g
    class="lit"
    transform="translate({leaf.stalk.coordinates()}) rotate({leaf.degrees}) scale({leaf.scale})"
    opacity={glow(age).powi(2)}
  >
    <path d={leaf_shape}/>
    <circle cx="24" r={16.0 + 12.0 * age.sqrt()}/>
  </g>
}
