// The parts of the hall that play no part in the eclipse.
import ./backdrop { Backdrop }
import ./perspective { stand_at }

pub view Room() {
  <rect width="1100" height="780" fill="#dba468"/>
  <g stroke="#c48b52" stroke-width="1.5">
    for board in -16..=16 { <path d="M{550 + board * 36} 300L{550 + board * 48} 780"/> }
  </g>

  // This is what's left of a netball court.
  <g fill="none" stroke="#f7ecd2" stroke-width="4" opacity="0.4">
    <path d="M0 520H1100"/>
    <ellipse cx="550" cy="780" rx="190" ry="70"/>
  </g>
  <Stage/>
  <Walls/>
}

view Stage() {
  <g transform={stand_at(backdrop.center)}><Backdrop/></g>
  <path d="M215 196H885L925 440Q550 474 175 440z" fill="#b9773f"/>
  <g stroke="#a56634" stroke-width="1.5">
    for board in -8..=8 {
      <path d="M{550 + board * 39} 196L{550 + board * 44} {457 - board * board / 4}"/>
    }
  </g>
  <ellipse cx="550" cy="310" rx="290" ry="108" fill="#ffe2a3" opacity="0.22"/>
  <path d="M175 440Q550 474 925 440v18Q550 492 175 458z" fill="#6e3b22"/>
}

view Walls() {
  for side in [-1, 1] {
    <g transform="translate(550 0) scale({side} 1)">
      <path d="M335 0H550V330H356L335 196z" fill="#4b3f78"/>
      <path d="M343 250H550V330H356z" fill="#3b3162"/>
      <path d="M262 0H372V258q-30 12-62 0q14-60 14-100Q268 110 262 0" fill="#b02a3c"/>
      <path
        d="M288 0q6 100 46 156q2 50-6 106M318 0q4 90 26 156q4 50 2 108M350 0l6 156l6 104"
        fill="none"
        stroke="#861b2f"
        stroke-width="5"
      />
      <path d="M320 156q26 12 53 2" fill="none" stroke="#f2c14e" stroke-width="7"/>
    </g>
  }
  <path d="M178 0H922V22{"a31 16 0 0 1-62 0".repeat(12)}z" fill="#c63649"/>
  <WallBars/>
  <FireExit/>
}

view WallBars() {
  <g stroke="#c9975c" stroke-linecap="round">
    for rung in 0..9 { <path d="M36 {66 + rung * 29}h108" stroke-width="5"/> }
    <path d="M36 44V328M144 44V328" stroke-width="9"/>
  </g>
}

view FireExit() {
  <rect x="968" y="150" width="94" height="180" rx="3" fill="#2f6f73"/>
  <rect x="998" y="170" width="34" height="52" rx="3" fill="#1b2350"/>
  <path d="M978 252h74" stroke="#d3d8e6" stroke-width="7" stroke-linecap="round"/>
  <rect x="984" y="112" width="62" height="26" rx="4" fill="#2fb673"/>
  <text x="1015" y="131" text-anchor="middle" font-size="17" font-weight="700" fill="#fff">
    "EXIT"
  </text>
}

// The teacher's hands go up and down with the beat.
pub view Piano(beat: Int) {
  <g transform="translate(88 372)">
    <rect x="-70" y="-76" width="140" height="112" rx="5" fill="#40241a"/>
    <rect x="-75" y="-82" width="150" height="12" rx="4" fill="#5a3424"/>
    <path d="M-26-62h52v34h-52z" fill="#f7f0dc"/>
    <path d="M-21-54h42M-21-46h42M-21-38h42" stroke="#8b7f6b" stroke-width="1.5"/>
    <rect x="-66" y="-18" width="132" height="16" fill="#f7f0dc"/>
    <path d="M-62-13h126" stroke="#21140f" stroke-width="10" stroke-dasharray="4 5 4 5 4 11"/>
    <g stroke="#7a9b5c" stroke-width="10" stroke-linecap="round">
      <path d="M-16 18L-40 {beat % 2 * 8 - 10}"/>
      <path d="M16 18L40 {-2 - beat % 2 * 8}"/>
    </g>
    <rect x="-30" y="48" width="60" height="14" rx="5" fill="#5a3424"/>
    <path d="M-24 52q-4-44 24-44t24 44z" fill="#7a9b5c"/>
    <circle cy="-4" r="16" fill="#c9c6d0"/>
    <circle cy="-22" r="8" fill="#b3afbd"/>
  </g>
}

// Every school play has a tree, even one that's set in space.
pub view Tree(transform: Str) {
  <g transform={transform}>
    <ellipse cy="76" rx="28" ry="6" fill="#2b1d3a" opacity="0.25"/>
    <path d="M-17 10h34l4 60h-42z" fill="#6e4526"/>
    <ellipse cx="-11" cy="73" rx="10" ry="5" fill="#2b2b45"/>
    <ellipse cx="11" cy="73" rx="10" ry="5" fill="#2b2b45"/>
    <g fill="#3f9455">
      <circle cx="-26" cy="2" r="23"/>
      <circle cx="26" cy="2" r="23"/>
      <circle cy="-22" r="28"/>
      <circle cy="8" r="24"/>
    </g>
    <circle cx="-32" cy="4" r="5" fill="#e4533f"/>
    <circle cx="14" cy="-34" r="5" fill="#e4533f"/>
    <circle cy="-2" r="17" fill="#dfa878"/>
    <path d="M-10-5h6M4-5h6M-4 7h8" stroke="#2b1d3a" stroke-width="2.5" stroke-linecap="round"/>
  </g>
}
