// The wall, its wires and the ground. All of them run on past the picture's frame, so that they
// fill a window of any shape.
import ./geometry { ground, point_of, width, wire_y, wobble }
import ./tuning { wire_name }
import ./wall { Peg, reach, wire_count }

const wall_top = 34.0
const far = 1400.0

pub view Scenery() {
  <Paints/>
  <rect x={-far} y={-far} width={width + 2.0 * far} height={far + wall_top} fill="url(#sky)"/>
  <Band top={wall_top} height={ground - wall_top} fill="url(#bricks)"/>
  <Band top={wall_top} height={ground - wall_top} fill="url(#evening)"/>
  <Band top={wall_top} height={ground - wall_top} fill="url(#sunlight)"/>
  <Band top={wall_top} height={9.0} fill="#0005"/>
  <Band top={wall_top - 16.0} height={16.0} fill="url(#coping)"/>
  for wire in 1..=wire_count { <Wire wire={wire}/> }
  <Band top={ground} height={far} fill="#1b1a17"/>
}

// This is drawn in front of the tree, to hide its foot.
pub view Grass() {
  <g class="grass">
    <path class="far" d={blades(1, 34.0)}/>
    <path class="near" d={blades(2, 20.0)} transform="translate(0 12)"/>
  </g>
}

view Band(top: F64, height: F64, fill: Literal) {
  <rect x={-far} y={top} width={width + 2.0 * far} height={height} fill={fill}/>
}

view Wire(wire: Int) {
  live y = wire_y(wire)

  <g class="wire">
    <line class="shadow" x1={-far} x2={width + far} y1={@y + 5.0} y2={@y + 5.0}/>
    <line x1={-far} x2={width + far} y1={@y} y2={@y}/>
    for column in -reach..=reach {
      <circle cx={point_of(Peg { column, wire }).x} cy={@y} r="2.5"/>
    }
    <rect x="14" y={@y - 13.0} width="44" height="26" rx="6"/>
    <text x="36" y={@y + 5.5}>{wire_name(wire)}</text>
  </g>
}

view Paints() {
  <defs>
    <linearGradient id="sky" gradientUnits="userSpaceOnUse" x1="0" x2="0" y1="-260" y2={wall_top}>
      <stop offset="0" stop-color="#1d2238"/>
      <stop offset="0.6" stop-color="#6b4a5e"/>
      <stop offset="1" stop-color="#e9a26b"/>
    </linearGradient>
    <linearGradient id="evening" x1="0" x2="0" y1="0" y2="1">
      <stop offset="0" stop-color="#1a1420" stop-opacity="0.2"/>
      <stop offset="1" stop-color="#10141c" stop-opacity="0.78"/>
    </linearGradient>
    <radialGradient id="sunlight" gradientUnits="userSpaceOnUse" cx={width / 2.0} cy="0" r="680">
      <stop offset="0" stop-color="#ffb15e" stop-opacity="0.26"/>
      <stop offset="1" stop-color="#ffb15e" stop-opacity="0"/>
    </radialGradient>
    <pattern id="coping" width="120" height="40" patternUnits="userSpaceOnUse">
      <rect width="120" height="40" fill="#4a3c39"/>
      <rect width="118" height="40" fill="#8d7767"/>
    </pattern>
    <Bricks/>
  </defs>
}

view Bricks() {
  <pattern id="bricks" width="420" height="198" patternUnits="userSpaceOnUse">
    <rect width="420" height="198" fill="#382927"/>
    for row in 0..9 {
      for place in 0..=7 {
        // A brick that's cut by the pattern's edge has the same color on both sides of it.
        seed = row * 7 + place % 7
        <rect
          x={place * 60 - row % 2 * 30 - row / 8 * 15}
          y={row * 22}
          width="58"
          height="20"
          rx="2"
          fill="hsl({12.0 + wobble(seed, 1) * 7.0} 28% {24.0 + wobble(seed, 2) * 2.5}%)"
        />
      }
    }
  </pattern>
}

fn blades(seed: Int, tallest: F64) -> Text {
  var path = "M -700 {ground + 8.0}"
  for blade in 0..360 {
    rise = tallest * (0.6 + 0.4 * wobble(blade, seed))
    lean = wobble(blade, seed + 5) * 10.0
    path.add(" q 0 {(-rise / 2.0).round()} {lean.round()} {-rise.round()}")
    path.add(" q 4 {(rise / 2.0).round()} {7.0 - lean.round()} {rise.round()}")
  }

  path + " v 200 H -700 Z"
}
