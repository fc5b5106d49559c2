// The rows' letters go down the aisle, and the chairs' numbers along the back. There's no room
// between the rows for a label on every chair.
import ./audience { stand_in }
import ./perspective { stand_at }
import ./seating { chair_count, chairs_per_row, eye_at, number_in_row, row_name }
import ./sight { Spot }

pub view SeatLabels() {
  for chair in 0..chair_count by chairs_per_row {
    <g class="row-label" transform={stand_at(Spot { x: 0, y: eye_at(chair).y }, unit: 10.0)}>
      <Label text={row_name(chair)} y={10}/>
    </g>
  }
  for chair in chair_count - chairs_per_row..chair_count {
    <g class="number-label" transform={stand_in(chair)}>
      <Label text="{number_in_row(chair)}" y={84}/>
    </g>
  }
}

// This is in centimeters, and `y` is how far below the phones it goes.
view Label(text: Str, y: Int) {
  <circle cy={y} r="21" fill="#6e3b22"/>
  <text y={y + 12} font-size="34" font-weight="700" text-anchor="middle" fill="#fbf6e9">
    {text}
  </text>
}
