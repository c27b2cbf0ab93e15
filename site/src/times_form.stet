// Turns the times that have been typed for a case into what they'd do, or says what's wrong.
import ./clock { time }
import ./day { Booking, Day }
import ./forms { Review }
import ./impact { Impact }
import ./moves { Move }

// `case` is as it was when the form was opened, so that no other can be changed in its place.
pub data TimesForm { case: Booking, start: Text, end: Text }

pub fn TimesForm.new(case: Booking) -> TimesForm {
  TimesForm { case, start: time(case.start), end: time(case.end) }
}

pub fn TimesForm.of(move: Move) -> TimesForm {
  TimesForm { case: move.was, start: time(move.start), end: time(move.end) }
}

pub fn TimesForm.review(self, day: Day) -> Review<Impact> {
  // What's shown is for the form's own case, at the times that were typed.
  claim if result is :allowed(told) {
    told.move.was == @case
      and clock.parse(@start) == told.move.start
      and clock.parse(@end) == told.move.end
      and told == impact.of(day, told.move)
  }

  {
    (start, end) = forms.read_times(@start, @end)
    :allowed(impact.of(day, Move { was: @case, start, end }))
  } catch refusal {
    :refused(forms.explain(refusal, day))
  }
}
