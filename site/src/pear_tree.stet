// The drawing of the tree itself.
import ./garden { Garden }
import ./limbs { Leaf, Limb, curve_of }
import ./tree { Shoot }

pub const leaf_shape = "M 0 0 L 8 -0.6 C 11 -13 29 -12 41 0 C 29 12 11 13 8 0.6 Z"

pub view PearTree(garden: Garden, limbs: [Limb], doomed: Shoot?) {
  for limb in limbs {
    <Sprouting limb={limb} doomed={doomed}>
      for leaf in limb.leaves(garden.motif) { <Foliage leaf={leaf} light={limb.light}/> }
    </Sprouting>
  }

  // Thin wood goes first, so that each fork is covered by the wood that carries it.
  for limb in reverse limbs {
    <Sprouting limb={limb} doomed={doomed}>
      <path class="wood" class.young={limb.shoot.born == garden.year} d={limb.outline()}/>
    </Sprouting>
  }
}

// What's in this swells out of the limb's fork when it first appears. It fades if it's in
// the branch that's about to be cut.
view Sprouting(limb: Limb, doomed: Shoot?, children: view()) {
  <g
    class="sprouting"
    class.doomed={doomed is some(base) and limb.shoot.is_in_branch(base)}
    style.transform-origin="{limb.curve.from.x}px {limb.curve.from.y}px"
    style.animation-delay="{min(limb.shoot.route.size, 8) * 70}ms"
  >
    children()
  </g>
}

// A leaf is darker and bluer in the shade.
view Foliage(leaf: Leaf, light: Int) {
  <g
    class="leaf"
    style.translate="{leaf.stalk.x}px {leaf.stalk.y}px"
    style.rotate="{leaf.degrees}deg"
    style.scale="{leaf.scale}"
  >
    <path
      d={leaf_shape}
      fill="hsl({150 - light * 6 / 10} 40% {22.0 + F64(light) * 0.2 + leaf.scale * 6.0}%)"
    />
    <path class="vein" d="M 0 0 Q 20 -2 36 0"/>
  </g>
}

// A dotted line for each shoot that the coming season would grow, with a bud at its end.
pub view Forecast(shoots: [Shoot]) {
  for shoot in shoots key shoot.route {
    curve = curve_of(shoot)
    <g class="forecast">
      <path class="stem" d={curve.path()}/>
      <path
        class="bud"
        d="M -7 0 C -7 -8 4 -7 11 0 C 4 7 -7 8 -7 0"
        transform="translate({curve.to.coordinates()}) rotate({curve.direction_at(1.0).degrees()})"
      />
    </g>
  }
}
