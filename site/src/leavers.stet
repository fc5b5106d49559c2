// Who will leave early, and when.
import ./audience { stand_in }
import ./performance { Performance }
import ./seat { Seat }
import ./seating { chair_name }
import ./song
import ./wording { countdown, names_of, time_rounded_down }

// An exit sign on each leaver counts down to when they'll go. It just fits between their own ring
// and the next row's, or above the card on their chair if they haven't come yet.
pub view ExitSigns(seats: [Seat], tick: Int) {
  for seat in seats {
    departure = seat.departure else continue
    if seat.has_gone_by(tick) { continue }
    <g class="exit-sign" data-leaver={chair_name(seat.chair)} transform={stand_in(seat.chair)}>
      <g transform="translate(0 {if seat.is_taken_at(tick) { 41 } else { -3 }})">
        <rect
          x="-44"
          y="-13"
          width="88"
          height="26"
          rx="4"
          fill="#08602f"
          stroke="#fff"
          stroke-width="1.5"
        />
        <path d="M-40-10h15v20h-15z" fill="#5fd39a"/>
        <circle cx="-29" cy="1" r="2" fill="#08602f"/>
        <text x="11" y="10.5" font-size="29" font-weight="700" text-anchor="middle" fill="#fff">
          {countdown(departure - tick)}
        </text>
      </g>
    </g>
  }
}

pub view Departures(performance: Performance) {
  <ul class="departures" aria-label="Leaving early">
    for line in 1..song.line_count {
      tick = line * performance.night.ticks_per_line()
      leavers = performance.seats.filter(seat => seat.departure == tick)
      if leavers.is_empty() { continue }
      <li>
        <b>{names_of(leavers)}</b>
        " {if leavers.size == 1 { "leaves" } else { "leave" }} after line {line}, at {time_rounded_down(tick)}"
      </li>
    }
  </ul>
}

// Names those who have gone without an eclipse.
pub fn why_lost(performance: Performance) -> Text {
  gone =
    performance.seats.filter(seat => seat.has_gone_by(performance.tick) and not seat.has_eclipse())
  "{names_of(gone)} left without an eclipse, so the show is lost."
}
