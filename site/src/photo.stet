// A parent's snapshot. The sun is in the middle, with a radius of 100. It's styled by attributes
// alone, so that it looks the same outside the page.
import ./backdrop { Backdrop }
import ./costumes { Moon, Sun, SunLegs, star_points }
import ./glint { Side, glint_side }
import ./seat { Picture }
import ./seating { Chair, eye_at }
import ./sight { Disc, Sight, Spot }
import ./quirks

pub view Photo(chair: Chair, picture: Picture, ...svg) {
  live moon_x = F64(picture.sight.moon_offset) / 10.0
  live moon_scale = F64(picture.sight.moon_radius) / 1000.0
  live is_moon_still = picture.instant.is_moon_still
  live stride = costumes.stride(picture.instant.tick)

  <svg viewBox="-280 -250 560 560" ...>
    <g transform={quirks.framing(chair)} filter={quirks.tint(chair)}>
      <g filter={quirks.blur(chair)}>
        <rect x="-600" y="-600" width="1200" height="1200" fill="#7d1a2c"/>
        <g transform={backdrop_seen(eye_at(chair), picture.instant.scene.sun)}><Backdrop/></g>
        <rect x="-600" y="122" width="1200" height="480" fill="#b9773f"/>
      </g>
      <circle r="150" fill="#ffe27a" opacity="0.17"/>
      <circle r="122" fill="#ffe27a" opacity="0.17"/>
      <SunLegs stride={@stride}/>
      <rect x="-600" y="-600" width="1200" height="1200" fill="#0b0826" opacity={gloom(picture)}/>
      // The glint is behind both discs, so it can't hide the sliver of sun.
      if glint_side(picture.sight) is some(side) { <Glint x={moon_rim(picture.sight, side)}/> }
      <Sun/>
      <g class="moon-seen" transform="translate({@moon_x} 0) scale({@moon_scale})">
        if picture.sight.eclipse == :total { <Corona/> }
        <Moon stride={if @is_moon_still { 0.0 } else { -@stride }} is_still={@is_moon_still}/>
      </g>
    </g>
    <g class="in-the-way"><quirks.InTheWay chair={chair}/></g>
  </svg>
}

// The backdrop is behind the sun, so each seat sees a different part of it there.
fn backdrop_seen(eye: Spot, sun: Disc) -> Text {
  shrink = F64(eye.y - sun.center.y) / F64(eye.y - backdrop.center.y)
  x = F64(eye.x - sun.center.x) + F64(backdrop.center.x - eye.x) * shrink
  unit = 100.0 / F64(sun.radius)
  "translate({(x * unit).to_fixed(1)} 0) scale({(shrink * unit).to_fixed(4)})"
}

// As in a real eclipse, it hardly gets dark until most of the sun has gone.
fn gloom(picture: Picture) -> Text {
  (0.7 * (F64(picture.sight.coverage) / 1000.0).powi(4)).to_fixed(2)
}

fn moon_rim(sight: Sight, side: Side) -> F64 {
  radius = if side == :left { -sight.moon_radius } else { sight.moon_radius }
  F64(sight.moon_offset + radius) / 10.0
}

const glint_rays = star_points(4, 135.0, 24.0)

// It's pure white and all in one place, where the corona is cream and goes all the way round.
view Glint(x: F64) {
  <g class="glint" transform="translate({x} 0)" fill="#fff">
    <circle r="76" opacity="0.15"/>
    <circle r="61" opacity="0.35"/>
    <circle class="bead" r="48"/>
    <polygon points={glint_rays}/>
  </g>
}

const long_streamers = star_points(12, 172.0, 100.0)
const short_streamers = star_points(24, 132.0, 104.0)

view Corona() {
  <g class="corona" fill="#fff3c4">
    <circle r="150" opacity="0.1"/>
    <polygon points={long_streamers} opacity="0.25"/>
    <polygon points={short_streamers} opacity="0.45"/>
    <circle r="108"/>
  </g>
}
