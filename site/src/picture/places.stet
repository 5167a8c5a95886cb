// A picture of each hiding place. Each stands on the line y = 20, and is about 110 wide.
import ../rules/yard { Place }

pub view PlacePicture(place: Place) {
  <ellipse cy="20" rx="60" ry="11" fill="#0b2a1a" opacity="0.25"/>
  match place {
    :shed => <Shed/>
    :oak => <Oak/>
    :tent => <Tent/>
    :hedge => <Hedge/>
    :barrel => <Barrel/>
    :laundry => <Laundry/>
    :kennel => <Kennel/>
  }
}

view Shed() {
  <path d="M-44 20V-34L0-58L44-34V20Z" fill="#5b9bb5"/>
  <path d="M-30 20V-41M-15 20V-49M0 20V-57M15 20V-49M30 20V-41" stroke="#4a86a0" stroke-width="2"/>
  <path
    d="M-52-31L0-60L52-31"
    fill="none"
    stroke="#37475a"
    stroke-width="9"
    stroke-linecap="round"
    stroke-linejoin="round"
  />
  <rect x="-33" y="-26" width="28" height="46" rx="2" fill="#f3e7cb"/>
  <path d="M-31-20H-7L-31 14H-7" fill="none" stroke="#d3bf94" stroke-width="3"/>
  <rect
    x="9"
    y="-24"
    width="24"
    height="20"
    rx="2"
    fill="#ffe48a"
    stroke="#f3e7cb"
    stroke-width="3"
  />
  <path d="M21-24V-4M9-14H33" stroke="#f3e7cb" stroke-width="2"/>
}

view Oak() {
  <path d="M-18 21Q-8 10-9-22H9Q8 10 18 21Z" fill="#7a5233"/>
  <circle cx="-30" cy="-26" r="22" fill="#2c7440"/>
  <circle cx="30" cy="-26" r="22" fill="#2c7440"/>
  <circle cy="-38" r="28" fill="#388a4b"/>
  <circle cx="-20" cy="-41" r="16" fill="#47a058"/>
  <circle cx="12" cy="-50" r="13" fill="#56b063"/>
  <path d="M26-8V11M40-8V11" stroke="#f3e7cb" stroke-width="2"/>
  <rect x="22" y="10" width="22" height="4" rx="2" fill="#d9534a"/>
}

view Tent() {
  <path d="M-14-50L26-44L58 16L30 20Z" fill="#d96a2b"/>
  <path d="M-14-50L-56 20H30Z" fill="#f59540"/>
  <path d="M-14-34Q-17 0-34 20H8Q-10 0-14-34Z" fill="#4a2a22"/>
  <path d="M-14-34Q-17 0-34 20L-40 6ZM-14-34Q-10 0 8 20L13 6Z" fill="#ffd08a"/>
  <path d="M-14-50V-66" stroke="#4a2a22" stroke-width="3" stroke-linecap="round"/>
  <path d="M-13-66L4-61L-13-56Z" fill="#fff3d6"/>
}

view Hedge() {
  <rect x="-56" y="-24" width="112" height="45" rx="18" fill="#23683c"/>
  <circle cx="-34" cy="-22" r="21" fill="#2c7a45"/>
  <circle cx="33" cy="-21" r="22" fill="#2c7a45"/>
  <circle cy="-27" r="25" fill="#348a4e"/>
  for (x, y) in [(-40, -24), (-24, 2), (-8, -36), (6, -10), (30, -28), (40, 2), (-46, 4)]
      key (x, y) {
    <circle cx={x} cy={y} r="4" fill="#ffc2d6" stroke="#f58fb2" stroke-width="2"/>
  }
}

view Barrel() {
  <path d="M-26-46Q-42-14-26 18Q0 26 26 18Q42-14 26-46Z" fill="#b27a44"/>
  <path
    d="M-12-44Q-19-14-12 21M12-44Q19-14 12 21M0-44V22"
    fill="none"
    stroke="#8f5d30"
    stroke-width="2"
  />
  <path d="M-32-29Q0-20 32-29M-32 2Q0 11 32 2" fill="none" stroke="#4b5563" stroke-width="6"/>
  <ellipse cy="-46" rx="26" ry="7" fill="#3a2416" stroke="#cf9a62" stroke-width="3"/>
}

view Laundry() {
  <path d="M-52 20V-54M52 20V-54" stroke="#7a5233" stroke-width="5" stroke-linecap="round"/>
  <path d="M-52-50Q0-40 52-50" fill="none" stroke="#f3e7cb" stroke-width="2"/>
  <path d="M-44-48Q-16-44 12-45L16 10Q2 16-14 11T-42 12Z" fill="#fdfaf2"/>
  <path
    d="M-43-2Q-28-6-14-2T15-3M-43-10Q-28-14-14-10T14-11"
    fill="none"
    stroke="#8fbce6"
    stroke-width="3"
  />
  <path d="M22-46L42-48L48-34L42-32V-14H23V-31L17-33Z" fill="#ee6a7c"/>
  <path
    d="M-40-52V-44M8-49V-41M25-50V-43M39-52V-44"
    stroke="#e0a93b"
    stroke-width="3"
    stroke-linecap="round"
  />
}

view Kennel() {
  <path d="M-36 20V-20L0-48L36-20V20Z" fill="#d9534a"/>
  <path d="M-36-10H36M-36 4H36M-30-24H30" stroke="#bd4039" stroke-width="2"/>
  <path
    d="M-45-16L0-50L45-16"
    fill="none"
    stroke="#f3e7cb"
    stroke-width="9"
    stroke-linecap="round"
    stroke-linejoin="round"
  />
  <path d="M-16 20V-4A16 16 0 0 1 16-4V20Z" fill="#3a2020"/>
  <path d="M38 21L41 11H57L60 21Z" fill="#6fb1e8"/>
}
