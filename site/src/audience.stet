// The parents, seen from behind. Each holds up a phone, which marks the spot that they watch from.
import ./families { Parent, jumper_in, parent_in }
import ./performance { Performance }
import ./perspective { stand_at }
import ./seat { Seat }
import ./seating { Chair, chair_count, chair_name, eye_at }
import ./sight { Scene, Sight }
import ./wording { countdown }

// The drawings in this file are in centimeters.
pub fn stand_in(chair: Chair) -> Text { stand_at(eye_at(chair), unit: 10.0) }

pub view Audience(performance: Performance) {
  for chair in 0..chair_count {
    (tick, booked) = (performance.tick, performance.seats.first_where(seat => seat.chair == chair))
    <g transform={stand_in(chair)}>
      <path d="M-19 50h38l4 20h-46z" fill="#bb7c4b"/>
      if booked is some(seat) and seat.is_taken_at(tick) {
        <Sitter
          parent={parent_in(chair)}
          jumper={jumper_in(chair)}
          has_coat={is_in_last_line(seat, performance)}
        />
      }
      <path d="M-20 76v14M20 76v14" stroke="#5d4a4a" stroke-width="3" stroke-linecap="round"/>
      <rect x="-25" y="62" width="50" height="18" rx="6" fill="#9c5a36"/>
      if booked is some(seat) and tick < seat.arrival {
        <Reserved time_left={countdown(seat.arrival - tick)}/>
      }
    </g>
  }
}

fn is_in_last_line(seat: Seat, performance: Performance) -> Bool {
  departure = seat.departure else return false
  performance.tick > 0 and departure - performance.tick <= performance.night.ticks_per_line()
}

// A card on a latecomer's chair counts down to when they'll arrive.
view Reserved(time_left: Str) {
  <g class="reserved" transform="translate(0 34) rotate(-4)" fill="#b02a3c" text-anchor="middle">
    <rect x="-34" y="-20" width="68" height="42" rx="3" fill="#fbf6e9"/>
    <text y="-4" font-size="13">"Reserved"</text>
    <text y="16" font-size="20" font-weight="700">{time_left}</text>
  </g>
}

view Sitter(parent: Parent, jumper: Literal, has_coat: Bool) {
  <g class="sitter">
    <path
      d="M-20 56L-38 36L-30 8M20 56L38 36L30 8"
      fill="none"
      stroke={jumper}
      stroke-width="10"
      stroke-linecap="round"
      stroke-linejoin="round"
    />
    <path d="M-27 74v-12q0-15 27-15t27 15v12z" fill={jumper}/>
    if has_coat { <Coat/> }
    <g fill={parent.skin.color}>
      <circle cx="-29" cy="4" r="6"/>
      <circle cx="29" cy="4" r="6"/>
      <ellipse cy="39" rx="19" ry="5"/>
      <circle cy="37" r="15"/>
    </g>
    <g fill={parent.hair.color}>
      match parent.hairdo {
        :short => <path d="M-15 42a16 16 0 1 1 30 0q-15 11-30 0"/>
        :long => <path d="M-17 36a17 17 0 0 1 34 0l2 24q-19 6-38 0z"/>
        :bun => {
          <circle cy="36" r="16"/>
          <circle cy="47" r="9" stroke="#8888" stroke-width="1.5"/>
        }
        :curls => <circle cy="37" r="15" class="curls" stroke={parent.hair.color}/>
        :balding => <path d="M-15 33q15 14 30 0a15.4 15.4 0 1 1-30 0"/>
      }
    </g>
  </g>
}

const coat_outline = "M-33 15L-46 38L-30 58V76H30V58L46 38L33 15"

// It's padded, so that it shows round the exit sign and the phones, and by its shape.
view Coat() {
  <g class="coat" stroke-linecap="round" stroke-linejoin="round">
    <path d={coat_outline} fill="none" stroke="#2b1d3a" stroke-width="27"/>
    <path d={coat_outline} fill="none" stroke="#fff27a" stroke-width="21"/>
    <path d="M-30 50h60v26h-60z" fill="#fff27a"/>
    <path
      d="M-50 26l18-8M-54 47l19 0M50 26l-18-8M54 47l-19 0M-40 68h80"
      stroke="#2b1d3a"
      stroke-width="2"
    />
  </g>
}

// A phone shows what its owner can see now, until it has caught an eclipse to show off.
pub view Phone(seat: Seat, scene: Scene, is_in_reach: Bool) {
  live sight = if seat.best is some(best) and seat.has_eclipse() {
    best.sight
  } else {
    seat.sight_of(scene)
  }

  <g
    class="phone"
    class.done={seat.has_eclipse()}
    class.in-reach={is_in_reach}
    data-chair={chair_name(seat.chair)}
    transform={stand_in(seat.chair)}
  >
    <rect class="halo" x="-35" y="-26" width="70" height="52" rx="12"/>
    <rect class="case" x="-28" y="-19" width="56" height="38" rx="6"/>
    <Screen sight={@sight}/>
    if seat.has_eclipse() {
      <circle class="flash" r="50"/>
      <circle cx="26" cy="-17" r="9" fill="#1c9a5b" stroke="#fff" stroke-width="1.5"/>
      <path class="tick" d="M21.5-17l3.5 3.5l5.5-6.5"/>
    }
  </g>
}

view Screen(sight: Sight) {
  <svg x="-25" y="-16" width="50" height="32" viewBox="-3125 -2000 6250 4000">
    <rect class="sky" x="-3125" y="-2000" width="6250" height="4000"/>
    <circle class="sun-seen" r="1000"/>
    <circle class="moon-seen" cx={sight.moon_offset} r={sight.moon_radius}/>
  </svg>
}
