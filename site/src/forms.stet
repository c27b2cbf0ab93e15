// What the forms that add a case and change its times have in common.
import ./clock { Minute, time }
import ./day { Day }
import ./times { Refusal }

// What a form comes to as it's filled in, or what's wrong with it.
pub type Review<T> = allowed(T) | refused(reason: Text)

pub fn read_times(typed_start: Str, typed_end: Str) -> (Minute, Minute) {
  start = clock.parse(typed_start) else fail Refusal.no_start
  end = clock.parse(typed_end) else fail Refusal.no_end
  if end <= start { fail Refusal.end_not_after_start }
  (start, end)
}

pub fn explain(refusal: Refusal, day: Day) -> Text {
  match refusal {
    :no_start => "Say when it starts."
    :no_end => "Say when it ends."
    :end_not_after_start => "It has to end after it starts."
    :start_not_after_now => "It has to start after {time(day.now)}, which is now."
    :ends_too_late => "It has to end by {time(clock.closing_time)}."
    :room_taken(other) =>
      "{other.room.label} has {other.title} from {time(other.start)} to {time(other.end)}."
    :case_has_changed => "It has just been changed or canceled. Close this, and look again."
    :already_ended => "It has ended, so it can't be changed."
    :start_is_fixed => "It has started, so its start can't change."
    :ends_before_now => "It can't end before {time(day.now)}, which is now."
    :same_times => "Those are its present times."
    :pushed_too_late(other, until) => "That would push {other.title} to end at {time(until)}, and every case has to end by {time(clock.closing_time)}."
  }
}
