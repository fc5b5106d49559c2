// What's arranged for one night. The week's are in nights.stet, and the shows' are in tour.txt.
import ./lessons { TeachersHold }
import ./staging { Staging }

// A show's title is its venue.
pub data Booking { title: Text, staging: Staging, lesson: List<TeachersHold> }
