// What's arranged for one night. The week's bookings are in nights.stet, and the shows' in
// tour.txt.
import ./lessons { TeachersHold }
import ./staging { Staging }

// A show's title is its venue.
pub data Booking { title: Text, staging: Staging, lesson: List<TeachersHold> }
