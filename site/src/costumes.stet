// The two children. Each is drawn around its disc's center, and the disc's radius is 100. Nothing
// of the sun sticks out past its disc, so a moon that hides the disc hides all of it.
import math { tau }

const ink = "#2b1d3a"

// This goes from -1 to 1 and back as a child runs. One who's standing has a stride of 0.
pub fn stride(ticks: Int) -> F64 { (F64(ticks) / 8.0).sin() }

pub view SunLegs(stride: F64) {
  <Legs length={143.0} width={13.0} stride={stride} tights="#f7b733" shoes="#d8432f"/>
}

pub view Sun(gaze: F64 = 0.0) {
  <g class="sun-costume">
    <circle class="sun-disc" r="100" fill="#f58a1f"/>
    <polygon points={painted_rays} fill="#ffd84a"/>
    <circle r="60" fill="#ffe98f"/>
    <circle r="38" fill="#8d5a3b" stroke="#f0a52b" stroke-width="5"/>
    <path d="M-33-15a36 36 0 0 1 66 0q-8 2-13-6q-9 7-20 0q-11 7-20 0q-5 8-13 6" fill="#21140f"/>
    <g transform="translate({gaze * 5.0} 0)">
      <circle cx="-13" cy="-3" r="4" fill={ink}/>
      <circle cx="13" cy="-3" r="4" fill={ink}/>
      <path d="M-16 9h32a16 16 0 0 1-32 0" fill="#5a1620"/>
      <path d="M-13 9h10v6h-9zM3 9h10l-1 6h-9z" fill="#fff"/>
    </g>
  </g>
}

const painted_rays = star_points(14, 97.0, 64.0)

pub view Moon(stride: F64, is_still: Bool) {
  <Legs length={175.0} width={20.0} stride={stride} tights="#aab4dc" shoes="#2b2b45"/>
  <circle class="moon-disc" r="100" fill="#a9b3d6"/>
  <circle cx="-5" cy="-5" r="91" fill="#dfe4f5"/>
  <g fill="#b7c0e0">
    <circle cx="-62" cy="-38" r="15"/>
    <circle cx="-66" cy="30" r="9"/>
    <circle cx="52" cy="-56" r="12"/>
    <circle cx="-8" cy="-76" r="8"/>
    <circle cx="66" cy="18" r="10"/>
    <circle cx="-26" cy="68" r="11"/>
  </g>
  <path d="M36 58l32 12l-5 13l-32-12z" fill="#e6cf94" opacity="0.9"/>
  <circle r="47" fill="#f6cba6" stroke="#929dc7" stroke-width="5"/>
  <path d="M-42-15a45 45 0 0 1 84 0l-14-6l-9 5l-9-7l-12 7l-11-7l-10 7l-8-5z" fill="#b5541f"/>
  if is_still { <StatueFace/> } else { <WalkingFace/> }
}

view WalkingFace() {
  <g fill={ink}>
    <circle cx="-16" cy="0" r="5"/>
    <circle cx="16" cy="0" r="5"/>
  </g>
  <circle cx="-28" cy="15" r="7" fill="#f29a8a"/>
  <circle cx="28" cy="15" r="7" fill="#f29a8a"/>
  <path d="M-12 19q12 13 24 0" fill="none" stroke={ink} stroke-width="4" stroke-linecap="round"/>
}

// Standing still takes shut eyes and a held breath.
view StatueFace() {
  <circle cx="-26" cy="18" r="13" fill="#f07f72"/>
  <circle cx="26" cy="18" r="13" fill="#f07f72"/>
  <path
    class="shut-eyes"
    d="M-25-6l14 6l-14 5M25-6l-14 6l14 5M-5 24h10"
    fill="none"
    stroke={ink}
    stroke-width="4"
    stroke-linecap="round"
    stroke-linejoin="round"
  />
}

view Legs(length: F64, width: F64, stride: F64, tights: Literal, shoes: Literal) {
  <ellipse cy={length + 4.0} rx={width * 4.0} ry={width * 0.7} fill={ink} opacity="0.25"/>
  for side in [-1, 1] {
    lift = max(stride * F64(side), 0.0) * width * 1.4
    <g transform="translate({F64(side) * width * 1.2} {-lift.round()})">
      <path d="M0 80V{length - 4.0}" stroke={tights} stroke-width={width}/>
      <ellipse cx={F64(side) * width * 0.3} cy={length} rx={width} ry={width * 0.5} fill={shoes}/>
    </g>
  }
}

// The `points` of a star-shaped polygon around the origin.
pub fn star_points(tips: Int, outer: F64, inner: F64) -> Text {
  corners = List.filled_by(tips * 2, corner => {
    angle = tau * F64(corner) / F64(tips * 2)
    radius = if corner % 2 == 0 { outer } else { inner }
    "{(radius * angle.sin()).to_fixed(1)},{(-radius * angle.cos()).to_fixed(1)}"
  })

  corners.join(" ")
}
