// Why a case can't have some times, whether it's new or is being changed.
import ./clock
import ./day { Booking, Day }

pub type Refusal =
  // What was typed isn't a start and an end.
  | no_start
  | no_end
  | end_not_after_start
  // These go for any case.
  | start_not_after_now
  | ends_too_late
  | room_taken(by: Booking)
  // These only go for one that's being changed.
  | case_has_changed
  | already_ended
  | start_is_fixed
  | ends_before_now
  | same_times
  | pushed_too_late(case: Booking, until: Int)

// A new case has to start after now and end by closing time, in a room that's free.
pub fn check_new(day: Day, booking: Booking) {
  if booking.start <= day.now { fail Refusal.start_not_after_now }
  if booking.end > clock.closing_time { fail Refusal.ends_too_late }
  for other in day.bookings {
    if other.room == booking.room and other.start < booking.end and booking.start < other.end {
      fail Refusal.room_taken(other)
    }
  }
}
