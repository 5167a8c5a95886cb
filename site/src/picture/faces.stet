// The children's faces. Each is drawn round the origin, on a disc of radius 24 in the child's
// color.
import ../rules/yard { Child }

// A face to put in a line of HTML. The name beside it says who it is.
pub view Portrait(child: Child) {
  <svg class="portrait" viewBox="-25 -25 50 50" aria-hidden="true"><Face child={child}/></svg>
}

pub view Face(child: Child) {
  <g class="child-{child.name}">
    <circle r="24" fill="var(--child)"/>
    match child {
      :ada => <Ada/>
      :ben => <Ben/>
      :cleo => <Cleo/>
      :dev => <Dev/>
      :elsie => <Elsie/>
    }
    <circle cx="-5.5" cy="4" r="1.9" fill="#241812"/>
    <circle cx="5.5" cy="4" r="1.9" fill="#241812"/>
    <path
      d="M-4 10.5Q0 14 4 10.5"
      fill="none"
      stroke="#241812"
      stroke-width="1.6"
      stroke-linecap="round"
    />
  </g>
}

view Ada() {
  <circle cx="-13" cy="-11" r="7.5" fill="#2a1a14"/>
  <circle cx="13" cy="-11" r="7.5" fill="#2a1a14"/>
  <circle cy="3" r="15" fill="#b57a50"/>
  <path d="M-15 2A15 15 0 0 1 15 2Q8-3 0-7Q-8-3-15 2Z" fill="#2a1a14"/>
}

view Ben() {
  <circle cy="3" r="15" fill="#f8d2b0"/>
  <path d="M-15-2A15 15 0 0 1 15-2Z" fill="#1d3f7a"/>
  <path d="M-15-2H20" stroke="#fff3d6" stroke-width="3.5" stroke-linecap="round"/>
}

view Cleo() {
  <path d="M-18 15V0A18 17 0 0 1 18 0V15Z" fill="#1c1a2e"/>
  <circle cy="3.5" r="14" fill="#f1c79b"/>
  <path d="M-15-2A15 12 0 0 1 15-2Z" fill="#1c1a2e"/>
  <path d="M7-10L13-6" stroke="#ffd84d" stroke-width="3" stroke-linecap="round"/>
}

view Dev() {
  <circle cy="3" r="15" fill="#cf9463"/>
  <path d="M-15 1Q-17-14-6-14L-3-19L2-15L8-18L9-13Q17-10 15 1Q10-8 2-6Q-10-8-15 1Z" fill="#1f1712"/>
  <circle
    cx="-5.8"
    cy="4"
    r="4.8"
    fill="#fff"
    fill-opacity="0.6"
    stroke="#1f1712"
    stroke-width="1.4"
  />
  <circle
    cx="5.8"
    cy="4"
    r="4.8"
    fill="#fff"
    fill-opacity="0.6"
    stroke="#1f1712"
    stroke-width="1.4"
  />
}

view Elsie() {
  <path
    d="M-14-2Q-20 6-16 14M14-2Q20 6 16 14"
    fill="none"
    stroke="#b8431c"
    stroke-width="6"
    stroke-linecap="round"
  />
  <circle cy="3" r="15" fill="#fde0c5"/>
  <path d="M-16 3A16 17 0 0 1 16 3Q12-3 6-8Q-4 0-16 3Z" fill="#b8431c"/>
  <circle cx="-9" cy="9" r="2.2" fill="#f5a58c"/>
  <circle cx="9" cy="9" r="2.2" fill="#f5a58c"/>
}
