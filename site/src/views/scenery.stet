// The painted parts of the stage, in a drawing of 800 by 450.
import ../rules/scene { Backdrop }

pub const width = 800.0
pub const height = 450.0
pub const wall_foot = 236.0

pub fn x_of(column: F64) -> F64 { 49.0 + 54.0 * column }
pub fn y_of(row: F64) -> F64 { 256.0 + 28.0 * row }

pub view Scenery(backdrop: Backdrop) {
  <g class="scenery {backdrop.name}">
    <defs>
      <linearGradient id="sky" x2="0" y2="1">
        <stop class="sky-top"/>
        <stop offset="1" class="sky-bottom"/>
      </linearGradient>
      <linearGradient id="floor" x2="0" y2="1">
        <stop class="floor-far"/>
        <stop offset="1" class="floor-near"/>
      </linearGradient>
      <radialGradient id="glow">
        <stop stop-color="#ffc46b" stop-opacity="0.55"/>
        <stop offset="1" stop-color="#ffc46b" stop-opacity="0"/>
      </radialGradient>
      <pattern id="bricks" width="64" height="40" patternUnits="userSpaceOnUse">
        <path class="mortar" d="M0 1h64M0 21h64M16 1v20M48 21v20"/>
      </pattern>
    </defs>
    <rect width={width} height={wall_foot} fill="url(#sky)"/>
    match backdrop {
      :castle => <Castle/>
      :vault => <Vault/>
      :forest => <Forest/>
    }
    <rect y={wall_foot} width={width} height={height - wall_foot} fill="url(#floor)"/>
    <rect y={wall_foot} width={width} height="7" opacity="0.25"/>
    for n in 0..34 {
      <ellipse
        class="stone"
        cx={n * n * 131 % 797}
        cy={254 + n * 53 % 190}
        rx={12 + n % 4 * 5}
        ry={3 + n % 3}
      />
    }
  </g>
}

view Castle() {
  for n in 0..40 {
    <circle
      cx={n * 233 % 800}
      cy={n * 37 % 96}
      r={0.6 + F64(n % 3) * 0.4}
      fill="#dfe6ff"
      opacity="0.7"
    />
  }
  <circle cx="668" cy="58" r="44" fill="#f4eed6" opacity="0.08"/>
  <circle cx="668" cy="58" r="23" fill="#f4eed6"/>
  <path
    class="distant"
    d="M70 120V62l22-38 22 38v58zM128 120V82l15-26 15 26v38zM520 120V74l18-32 18 32v46z"
  />
  for n in 0..14 {
    <rect class="wall" x={n * 60 - 6} y="86" width="34" height="20"/>
  }
  <rect class="wall" y="104" width={width} height={wall_foot - 104.0}/>
  <rect y="104" width={width} height={wall_foot - 104.0} fill="url(#bricks)"/>
  for x in [130, 346, 508, 724] { <Torch x={x}/> }
}

view Vault() {
  <rect width={width} height={wall_foot} fill="url(#bricks)"/>
  for x in [22, 292, 508, 778] {
    <rect class="wall" x={x - 20} width="40" height={wall_foot}/>
    <rect class="wall" x={x - 27} y={wall_foot - 16.0} width="54" height="16" rx="3"/>
    <Torch x={x}/>
  }
  <path d="M366 0h68v132l-34-22-34 22z" fill="#5a2f6e"/>
  <path d="M382 74l-3-28 12 11 9-18 9 18 12-11-3 28z" fill="#e6b84f"/>
}

view Forest() {
  <circle cx="190" cy="112" r="46" fill="#ffd9a0"/>
  for n in 0..15 {
    <path class="distant" d="M{n * 58 - 44} 190l44-{110 + n * 37 % 60} 44 {110 + n * 37 % 60}z"/>
  }
  for n in 0..37 {
    <path class="wall log" d="M{n * 22 - 4} 237v-{92 + n * 7 % 12}l11-13 11 13V237z"/>
  }
}

view Torch(x: Int) {
  <g transform="translate({x} 158)">
    <circle r="70" fill="url(#glow)"/>
    <path d="M-5 4h10l-3 24h-4z" fill="#2a1c14"/>
    <path d="M0-20c9 10 9 24 0 24s-9-12 0-24z" fill="#ff9d3c"/>
    <path d="M0-9c4 5 4 12 0 12s-4-6 0-12z" fill="#fff0b3"/>
  </g>
}

// A doorway whose foot is at the origin.
pub view Doorway(is_open: Bool) {
  <path d="M-42 0v-76a42 42 0 0 1 84 0v76z" fill="#1c1a26"/>
  <path d="M-35 0v-76a35 35 0 0 1 70 0v76z" fill="#ffdf9e"/>
  <path class="spill" class.open={is_open} d="M-35 0h70l46 96h-162z"/>
  for side in [1, -1] {
    <g transform="scale({side} 1) translate(-35 0)">
      <g class="leaf" class.open={is_open}>
        <path d="M0 0v-76a35 35 0 0 1 35-35v111z" fill="#74492b" stroke="#3a2313"/>
        <path d="M12 0v-101M24 0v-109" stroke="#3a2313" opacity="0.6"/>
        <path d="M0-24h35M0-72h35" stroke="#2b2b36" stroke-width="6"/>
        <circle cx="28" cy="-48" r="3.5" fill="none" stroke="#e6b84f" stroke-width="2"/>
      </g>
    </g>
  }
}
