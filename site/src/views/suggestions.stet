// The later starts that would mend the bookings that are short.
import ../clock { time }
import ../session
import ../suggestion { Suggestion }
import ../times_form { TimesForm }
import ../wording

live suggestions = suggestion.suggestions(session.today)

pub view Suggestions(on.fill_in: TimesForm) {
  if @suggestions.is_empty() { return }

  <section class="suggestions" aria-label="Suggested starts">
    for suggested in @suggestions key suggested.case.id {
      <Suggested suggested={suggested} on.fill_in={on.fill_in(value)}/>
    }
  </section>
}

// Draws nothing unless the booking is short.
pub view SuggestionFor(booking: Int, on.fill_in: TimesForm) {
  suggested = @suggestions.first_where(it => it.case.id == booking) else return

  <Suggested suggested={suggested} on.fill_in={on.fill_in(value)}/>
}

view Suggested(suggested: Suggestion, on.fill_in: TimesForm) {
  <div class="suggested">
    <p>{wording.suggested_start(suggested)}</p>
    if suggested.move is some(move) {
      <button
        type="button"
        class="small"
        aria-label="Try {time(move.start)} for {move.was.title}"
        on.click={on.fill_in(TimesForm.of(move))}
      >
        "Try {time(move.start)}"
      </button>
    }
  </div>
}
