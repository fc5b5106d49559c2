// The painted cloth behind the sun, which is in the hall and in every snapshot. It's drawn in
// millimeters, around the point at eye level in its middle.
import ./costumes { star_points }
import ./sight { Spot }

pub const center = Spot { x: 0, y: -900 }

const star = star_points(5, 100.0, 45.0)

// Each star has an x, a y and a size in percent.
const stars = [
  (-3300, -700, 110), (-2750, 250, 80), (-1500, -950, 120), (-1250, 150, 70), (-600, -450, 90),
  (150, -1050, 130), (650, 100, 80), (1150, -650, 100), (1750, 350, 70), (2950, -950, 110),
  (3350, 100, 90), (-2300, -1450, 80), (-700, -1550, 70), (1500, -1450, 90),
]

pub view Backdrop() {
  <rect x="-4800" y="-4000" width="9600" height="5100" fill="#27358a"/>
  <path
    d="M-4800 1100V600q700-350 1500 0t1600 0t1700 60t1700-80t1600 20t1500 0V1100z"
    fill="#1d286d"
  />
  for index, (x, y, size) in stars key index {
    <path d="M{x} -4000V{y}" stroke="#6673c4" stroke-width="9"/>
    <polygon
      points={star}
      transform="translate({x} {y}) rotate({index * 23}) scale({F64(size) / 75.0})"
      fill="#f4ecd0"
    />
  }
  <Saturn/>
  <Rocket/>
}

view Saturn() {
  <g transform="translate(-2250 -520) rotate(-18)">
    <circle r="250" fill="#ee7f9d"/>
    <path
      d="M-240-70c-420 130-200 190 240 160s660-150 245-160"
      fill="none"
      stroke="#ffd9a0"
      stroke-width="50"
    />
  </g>
}

view Rocket() {
  <g transform="translate(2300 -450) rotate(35)">
    <path d="M-80 260l80 260l80-260z" fill="#ffb13d"/>
    <path d="M-120 40l-120 270l240-90l240 90l-120-270z" fill="#e4533f"/>
    <path d="M0-420q220 260 110 680h-220q-110-420 110-680" fill="#e9edf8"/>
    <circle cy="-70" r="70" fill="#5fc2d6"/>
  </g>
}
