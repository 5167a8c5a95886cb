// The sky, the fence and the lawn. The level's class gives them their colors.
import ./layout { height, width }

const stars = [
  (40, 18), (118, 44), (176, 14), (262, 34), (330, 12), (486, 20), (548, 42), (604, 14), (756, 22),
]

const tufts = [
  (36, 176), (238, 168), (566, 172), (762, 190), (30, 380), (772, 372), (330, 290), (492, 330),
  (286, 452), (470, 470), (44, 640), (150, 664), (660, 660), (752, 622),
]

pub view Scenery() {
  <defs>
    <linearGradient id="sky" x2="0" y2="1">
      <stop offset="0" stop-color="var(--sky-high)"/>
      <stop offset="1" stop-color="var(--sky-low)"/>
    </linearGradient>
    <radialGradient id="lawn" r="0.75">
      <stop offset="0" stop-color="var(--lawn-middle)"/>
      <stop offset="1" stop-color="var(--lawn-edge)"/>
    </radialGradient>
  </defs>
  <Sky/>
  <rect y="112" width={width} height={height - 112.0} fill="url(#lawn)"/>
  <Fence/>
  for (x, y) in tufts key (x, y) {
    <path class="tuft" transform="translate({x} {y})" d="M-7 0L-10-8M0 0V-11M7 0L10-8"/>
  }
}

view Sky() {
  <rect width={width} height="120" fill="url(#sky)"/>
  for (x, y) in stars key (x, y) { <circle class="night-star" cx={x} cy={y} r="1.8"/> }
  <g class="sun">
    <circle cx="668" r="36" opacity="0.25"/>
    <circle cx="668" r="23"/>
  </g>
  <path
    fill="var(--rooftops)"
    d="M0 120V62Q20 34 48 52L60 60V50L104 22L124 35V24H136V43L148 50V70Q176 44 204 66Q236 50 256 76H520Q540 46 568 62Q590 56 600 78H716V54L756 30L800 56V120Z"
  />
}

view Fence() {
  <g fill="var(--fence)">
    <rect y="88" width={width} height="6" opacity="0.7"/>
    <rect y="108" width={width} height="6" opacity="0.7"/>
    for picket in 0..31 { <path d="M{picket * 26 + 1} 124V80l9-10l9 10V124Z"/> }
  </g>
}
