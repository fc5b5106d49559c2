// The whole hall, as it is at one tick of a performance.
import math { tau }
import ./audience { Audience, Phone }
import ./costumes { Moon, Sun, SunLegs, stride }
import ./leavers { ExitSigns }
import ./nights { orbit_center, orbit_radius }
import ./performance { Performance }
import ./perspective { Point, polygon, stand_at }
import ./scenery { Piano, Room, Tree }
import ./seat_labels { SeatLabels }
import ./shadow
import ./sight { Disc }

pub view Hall(performance: Performance, is_moon_still: Bool) {
  live scene = performance.scene()
  live umbra = polygon(shadow.umbra(@scene))

  <svg
    viewBox="0 0 {perspective.width} {perspective.height}"
    role="img"
    aria-label="The school hall, seen from the back"
  >
    <Room/>
    <Piano beat={performance.beat()}/>
    <Tree transform="translate(842 336)"/>
    <polygon class="orbit" points={chalk_circle}/>
    <Audience performance={performance}/>
    <g class="sun" transform={stand_costume(@scene.sun)}>
      <circle class="glow" r="150"/>
      <circle class="glow" r="122"/>
      <SunLegs stride={stride(performance.tick * 3 / 2)}/>
      <Sun gaze={sun_heading(performance)}/>
    </g>
    <polygon class="penumbra" points={polygon(shadow.penumbra(@scene))}/>
    <polygon
      class="sweep"
      class.still={is_moon_still}
      points={polygon(shadow.sweep(performance.night, performance.tick, performance.moon_steps))}
    />
    <polygon class="umbra" points={@umbra}/>
    for seat in performance.seats {
      if not seat.is_taken_at(performance.tick) { continue }
      <Phone seat={seat} scene={@scene} is_in_reach={performance.has_ring(seat)}/>
    }
    // The shadow is drawn again over the phones, so that a near miss can be seen to be one.
    <polygon class="umbra-on-top" points={@umbra}/>
    <ExitSigns seats={performance.seats} tick={performance.tick}/>
    <SeatLabels/>
    <g class="moon" class.still={is_moon_still} transform={stand_costume(@scene.moon)}>
      <Moon
        stride={if is_moon_still { 0.0 } else { stride(performance.moon_steps) }}
        is_still={is_moon_still}
      />
    </g>
  </svg>
}

fn stand_costume(disc: Disc) -> Text { stand_at(disc.center, unit: F64(disc.radius) / 100.0) }

// This is 1 while the sun runs fastest to the right, and -1 to the left.
fn sun_heading(performance: Performance) -> F64 {
  (tau * F64(performance.tick) / F64(performance.night.staging().sun_lap)).cos()
}

// The moon's path at eye level. The style sheet lowers it to the floor.
const chalk_circle = polygon(List.filled_by(48, corner => on_orbit(tau * F64(corner) / 48.0)))

fn on_orbit(angle: F64) -> Point {
  center = Point.of(orbit_center)
  radius = F64(orbit_radius)
  Point { x: center.x + radius * angle.sin(), y: center.y + radius * angle.cos() }
}
