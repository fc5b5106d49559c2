// Everyone's best picture so far, in small.
import ./captions
import ./performance { Performance }
import ./photo { Photo }
import ./seating { chair_name }

pub view ContactSheet(performance: Performance) {
  live is_night_over = performance.is_over()

  <ul
    class="contact-sheet"
    class.few={performance.seats.size <= 12}
    aria-label="Best pictures so far"
  >
    for seat in performance.seats {
      <li class.done={seat.has_eclipse()}>
        if seat.best is some(picture) {
          <Photo chair={seat.chair} picture={picture} aria-hidden={true}/>
          <p>
            "{chair_name(seat.chair)} "
            <b>
              {captions.verdict_so_far(
                picture.sight,
                @is_night_over or seat.has_gone_by(performance.tick),
              )}
            </b>
          </p>
        } else {
          <div class="blank"></div>
          <p>
            "{chair_name(seat.chair)} "
            <b>
              if seat.arrival > 0 { "Late" } else { "Ready" }
            </b>
          </p>
        }
      </li>
    }
  </ul>
}
