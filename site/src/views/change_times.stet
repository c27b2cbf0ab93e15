// The dialog that changes a case's times, and first shows what that would do.
import widgets/dialog
import ../clock { time }
import ../impact { Impact }
import ../session
import ../times_form { TimesForm }
import ../wording
import ./suggestions { SuggestionFor }

pub view ChangeTimes(first: TimesForm, on.close) {
  var form = copy first
  var has_tried = false

  live review = @form.review(session.today)
  live has_started = @form.case.start <= session.today.now

  // If another tab's clock starts the case, a start that was typed can still be put back.
  live is_start_fixed = @has_started and @form.start == time(@form.case.start)

  fn confirm() {
    @has_tried = true
    :allowed(impact) = @review else return
    session.record_with_undo(:retime(impact.move, impact.pushes))
    on.close()
  }

  case = @form.case

  <dialog.AlertDialog aria-label="Change the times of {case.title}" on.close={on.close()}>
    <form on.submit={confirm()}>
      <hgroup>
        <h2>"Change times"</h2>
        <p>"{case.title} is booked in {case.room.label} for {wording.hours(case)}."</p>
      </hgroup>
      <div class="times">
        <label>
          "Starts" <input type="time" disabled={@is_start_fixed} value={edit @form.start}/>
        </label>
        <label>"Ends" <input type="time" value={edit @form.end}/></label>
      </div>
      if @has_started {
        <div class="row">
          <button type="button" on.click={@form.end = time(session.today.now)}>"Finish now"</button>
          <small>"It has started, so only its end can change."</small>
        </div>
      }
      <SuggestionFor booking={case.id} on.fill_in={@form = value}/>
      <div class="review" role="status">
        match @review {
          :allowed(impact) => <Effects impact={impact}/>
          :refused(reason) => if @has_tried or @form != TimesForm(case) {
            <p class="alert danger">{reason}</p>
          } else {
            <p class="muted">"Type new times to see what they would do."</p>
          }
        }
      </div>
      <footer>
        <button type="button" on.click={on.close()}>"Close"</button>
        <button class="primary">"Confirm"</button>
      </footer>
    </form>
  </dialog.AlertDialog>
}

view Effects(impact: Impact) {
  <Lines
    title="Pushed back"
    lines={impact.pushes.map(push => "{push.was.title}, {wording.old_and_new_hours(push)}")}
    otherwise="No case would be pushed back."
  />
  <Lines
    title="Opened trays"
    lines={impact.returns.map(wording.moved_return)}
    otherwise="No opened tray's return would move."
  />
  <Lines
    class.alert={not impact.shortfalls.is_empty()}
    class.warning={not impact.shortfalls.is_empty()}
    title="Lacking a tray"
    lines={impact.shortfalls.map(it => wording.shortfall(impact.after, it, :would))}
    otherwise="No case would lack a tray."
  />
  if not impact.relieved.is_empty() {
    <Lines
      class="alert success"
      title="No longer short"
      lines={impact.relieved.map(case => "{wording.booking_name(case)} would stop being short.")}
    />
  }
}

view Lines(title: Str, lines: [Text], otherwise: Str = "", ...div) {
  <div role="group" aria-label={title} ...>
    if lines.is_empty() {
      <p class="muted">{otherwise}</p>
    } else {
      <div>
        <h3>{title}</h3>
        <ul>
          for i, line in lines key i { <li>{line}</li> }
        </ul>
      </div>
    }
  </div>
}
