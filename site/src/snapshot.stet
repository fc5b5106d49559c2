// The picture that a parent takes home, and the words that go with it wherever it's shown.
import ./captions
import ./families { parent_in }
import ./remarks
import ./seat { Picture, Seat }
import ./seating { Chair, chair_name }

pub data Snapshot { key chair: Chair, picture: Picture, left_early: Bool }

// A leaver hasn't left early if the night ended before they were due to go.
pub fn Snapshot.of(seat: Seat, last_tick: Int) -> Snapshot? {
  Snapshot { chair: seat.chair, picture: try seat.best, left_early: seat.has_gone_by(last_tick) }
}

pub fn Snapshot.owner(self) -> Text { "{parent_in(@chair).label}, seat {chair_name(@chair)}" }

pub fn Snapshot.verdict(self) -> Text { captions.verdict(@picture.sight) }

pub fn Snapshot.remark(self) -> Str { remarks.remark(@chair, @picture.sight) }
