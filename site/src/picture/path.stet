// The garden path along the foot of the map, where Pip creeps up on the can.
import ./layout { step_x }

pub type Outcome = undecided | kicked | caught

const ground = 736

pub view GardenPath(steps: Int, steps_left: Int, outcome: Outcome) {
  live taken = steps - steps_left
  live pip_x = step_x(if outcome == :kicked { steps } else { @taken }, steps)

  <g class="path {outcome.name}">
    <rect y="704" width={layout.width} height="66" fill="#000" opacity="0.18"/>
    for step in 0..=steps {
      <ellipse
        class="stone"
        class.trodden={step <= @taken}
        cx={step_x(step, steps)}
        cy={ground + 8}
        rx="19"
        ry="10"
      />
    }
    <g transform="translate(738 {ground + 8})">
      <ellipse
        rx="34"
        ry="13"
        fill="none"
        stroke="#fff"
        stroke-width="2.5"
        stroke-dasharray="9 5"
        opacity="0.8"
      />
      <g class="can"><Can/></g>
    </g>
    <g class="pip" style.translate="{@pip_x}px {ground + 6}px"><Pip/></g>
  </g>
}

view Can() {
  <rect x="-14" y="-38" width="28" height="40" rx="4" fill="#cfd6e0"/>
  <rect x="-14" y="-29" width="28" height="22" fill="#e5484d"/>
  <circle cy="-18" r="6" fill="#fff8e3"/>
  <ellipse cy="-37" rx="14" ry="4" fill="#8b95a5" stroke="#eef2f7" stroke-width="2"/>
}

view Pip() {
  <g fill="none" stroke-linecap="round" stroke-linejoin="round">
    <path d="M-3-20L-8-10L-13-1H-7" stroke="#27355e" stroke-width="7"/>
    <path class="foot" d="M1-20L10-13L8-1H14" stroke="#34467c" stroke-width="7"/>
    <path d="M-1-23L3-38" stroke="#ffcf3f" stroke-width="17"/>
    <path d="M4-37L14-30L22-35" stroke="#f1c79b" stroke-width="5"/>
  </g>
  <circle cx="8" cy="-55" r="13" fill="#f1c79b"/>
  <path d="M-5-52Q-8-70 8-69L13-75L14-68Q22-65 21-59Q8-64 2-58Z" fill="#8a5a2b"/>
  <circle cx="14" cy="-55" r="1.9" fill="#241812"/>
  <path
    d="M9-49Q13-46 17-49"
    fill="none"
    stroke="#241812"
    stroke-width="1.6"
    stroke-linecap="round"
  />
}
