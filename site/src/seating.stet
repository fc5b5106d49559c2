// The chairs in the hall: three rows of eight, with an aisle down the middle.
import ./sight { Millimeters, Spot }

pub const chairs_per_row = 8
pub const chair_count = 3 * chairs_per_row

// Chairs are counted along each row from the left, starting at the front.
pub type Chair = Int where 0 <= it < chair_count

const row_names = ["A", "B", "C"]
const row_ys: [Millimeters; 3] = [6300, 7500, 8700]
const column_xs: [Millimeters; 8] = [-4400, -3200, -2000, -800, 800, 2000, 3200, 4400]

// Where the person in this chair watches from.
pub fn eye_at(chair: Chair) -> Spot {
  Spot { x: column_xs[chair % chairs_per_row], y: row_ys[chair / chairs_per_row] }
}

pub fn row_name(chair: Chair) -> Str { row_names[chair / chairs_per_row] }

pub fn number_in_row(chair: Chair) -> Int { chair % chairs_per_row + 1 }

pub fn chair_name(chair: Chair) -> Text { "{row_name(chair)}{number_in_row(chair)}" }

expect chair_name(0) == "A1" and eye_at(0) == Spot { x: -4400, y: 6300 }
expect chair_name(12) == "B5" and eye_at(12) == Spot { x: 800, y: 7500 }
expect chair_name(23) == "C8" and eye_at(23) == Spot { x: 4400, y: 8700 }

test "the rows and chairs are 1200 apart, with a wider aisle down the middle" (chair: Chair) {
  (row, column) = (chair / 8, chair % 8)
  aisle = if column < 4 { 0 } else { 400 }
  expect eye_at(chair) == Spot { x: -4400 + 1200 * column + aisle, y: 6300 + 1200 * row }
}
