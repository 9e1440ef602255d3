// The drawing of the tree itself.
import ./forecast { Dotted }
import ./fruit { has_blossom, has_pear }
import ./garden { Garden }
import ./geometry { Point, wobble }
import ./limbs { Leaf, Limb, curve_of }
import ./tree { Shoot }
import ./tuning { Variety }

pub const leaf_shape = "M 0 0 L 8 -0.6 C 11 -13 29 -12 41 0 C 29 12 11 13 8 0.6 Z"

pub view PearTree(garden: Garden, limbs: [Limb], doomed: Shoot?) {
  <defs>
    <radialGradient id="roundness" cx="0.38" cy="0.5" r="0.7">
      <stop offset="0" stop-color="#fff" stop-opacity="0.4"/>
      <stop offset="0.45" stop-color="#f80" stop-opacity="0.05"/>
      <stop offset="1" stop-color="#420" stop-opacity="0.6"/>
    </radialGradient>
  </defs>
  for limb in limbs {
    <Sprouting limb={limb} doomed={doomed}>
      for leaf in limb.leaves(garden.motif) { <Foliage leaf={leaf} light={limb.light}/> }
    </Sprouting>
  }

  // Thin wood goes first, so that each fork is covered by the wood that carries it.
  for limb in reverse limbs {
    <Sprouting limb={limb} doomed={doomed}>
      <path class="wood" class.young={limb.shoot.born == garden.year} d={limb.outline()}/>
      <path class="sheen" d={limb.curve.path()} stroke-width={F64(limb.load).sqrt()}/>
    </Sprouting>
  }

  for limb in limbs {
    <Sprouting limb={limb} doomed={doomed}>
      <Twine limb={limb}/>
      if has_blossom(garden, limb.shoot) { <Blossom at={limb.curve.at(0.66)} seed={limb.id}/> }
      if has_pear(garden, limb.shoot) {
        <Pear at={limb.curve.at(0.5)} variety={garden.variety} seed={limb.id}/>
      }
    </Sprouting>
  }
}

// What's in this swells out of the limb's fork when it first appears. It fades if it's in
// the branch that's about to be cut.
view Sprouting(limb: Limb, doomed: Shoot?, children: view()) {
  <g
    class="sprouting"
    class.doomed={doomed is some(base) and limb.shoot.is_in_branch(base)}
    style.transform-origin="{limb.curve.from.x}px {limb.curve.from.y}px"
    style.animation-delay="{min(limb.shoot.route.size, 8) * 70}ms"
  >
    children()
  </g>
}

// A leaf is darker and bluer in the shade.
view Foliage(leaf: Leaf, light: Int) {
  <g
    class="leaf"
    style.translate="{leaf.stalk.x}px {leaf.stalk.y}px"
    style.rotate="{leaf.degrees}deg"
    style.scale="{leaf.scale}"
  >
    <path
      d={leaf_shape}
      fill="hsl({150 - light * 6 / 10} 40% {22.0 + F64(light) * 0.2 + leaf.scale * 6.0}%)"
    />
    <path class="vein" d="M 0 0 Q 20 -2 36 0"/>
  </g>
}

// The string that holds a shoot to its wire.
view Twine(limb: Limb) {
  live half = 3.5 + 1.55 * F64(limb.load).sqrt()

  <path
    class="twine"
    d="M -3 {-@half} L 1 {@half} M 1 {-@half} L -3 {@half}"
    style.translate="{limb.curve.at(0.93).x}px {limb.curve.at(0.93).y}px"
    style.rotate="{limb.curve.direction_at(0.93).degrees()}deg"
  />
}

view Blossom(at: Point, seed: Int) {
  <g
    class="blossom"
    style.translate="{at.x}px {at.y}px"
    style.rotate="{wobble(seed, 3) * 180.0}deg"
  >
    for place in ["translate(-7 -5)", "translate(9 4) scale(0.8)"] {
      <g transform={place}>
        for petal in 0..5 {
          <ellipse cy="-6" rx="4" ry="5" transform="rotate({petal * 72})"/>
        }
        <circle r="2.4"/>
      </g>
    }
  </g>
}

table skin(variety: Variety) -> Literal {
  :comice => "#cfd052"
  :bosc   => "#c9823c"
  :nashi  => "#ecc35c"
}

// A nashi is round, like an apple.
table pear_shape(variety: Variety) -> Str {
  :comice => "M 0 11 C 9 11 7 22 13 29 C 22 42 12 52 0 51 C -12 52 -22 42 -13 29 C -7 22 -9 11 0 11"
  :bosc   => "M 0 11 C 6 11 4 25 11 34 C 19 46 10 56 0 55 C -10 56 -19 46 -11 34 C -4 25 -6 11 0 11"
  :nashi  => "M 0 14 C 23 6 24 47 0 45 C -24 47 -23 6 0 14"
}

view Pear(at: Point, variety: Variety, seed: Int) {
  <g class="pear" style.translate="{at.x}px {at.y}px" style.rotate="{wobble(seed, 4) * 9.0}deg">
    <path class="stalk" d="M 0 0 Q 3 7 0 15"/>
    <path d={pear_shape(variety)} fill={skin(variety)}/>
    <path d={pear_shape(variety)} fill="url(#roundness)"/>
  </g>
}

const bud_shape = "M -7 0 C -7 -8 4 -7 11 0 C 4 7 -7 8 -7 0"
const notched_bud_shape = "M -4 0 L -11 -12 L 15 0 L -11 12 Z"

// A dotted line for each shoot that the coming season would grow, with a bud at its end.
pub view DottedShoots(shoots: [Dotted]) {
  for dotted in shoots key dotted.shoot.route {
    curve = curve_of(dotted.shoot)
    <g class="forecast" class.notched={dotted.look == :notched} class.woken={dotted.look == :woken}>
      <path class="stem" d={curve.path()}/>
      <path
        class="bud"
        d={if dotted.look == :notched { notched_bud_shape } else { bud_shape }}
        transform="translate({curve.to.coordinates()}) rotate({curve.direction_at(1.0).degrees()})"
      />
    </g>
  }
}
