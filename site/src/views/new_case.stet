// The dialog that adds a case to the day.
import widgets/dialog
import ../case_form { CaseForm }
import ../day { Room }
import ../kits { TraySet }
import ../session
import ../wording

pub view NewCase(on.close) {
  var form = CaseForm {}
  var problem: Text? = none

  fn submit() {
    match @form.review(session.today) {
      :refused(reason) => @problem = reason
      :allowed(booking) => {
        session.record_with_undo(:book(booking))
        on.close()
      }
    }
  }

  // A click outside doesn't close this kind of dialog, so it can't lose a half-filled form.
  <dialog.AlertDialog aria-label="Add a case" on.close={on.close()}>
    <form on.submit={submit()} on.input={@problem = none}>
      <h2>"Add a case"</h2>
      <label>
        "Procedure" <input maxlength="40" value={edit @form.title}/>
      </label>
      <label>
        "Room"
        <select value={edit @form.room}>
          for room in Room.all { <option value={room.name}>{room.label}</option> }
        </select>
        <small>{wording.booked_hours(session.today, @form.room)}</small>
      </label>
      <div class="pairs">
        <label>"Starts" <input type="time" value={edit @form.start}/></label>
        <label>"Ends" <input type="time" value={edit @form.end}/></label>
      </div>
      <fieldset>
        <legend>"Sets that it needs"</legend>
        <div class="pairs">
          for set in TraySet.all {
            <label>
              <input
                type="checkbox"
                checked={@form.sets.has(set)}
                on.change={@form.choose(set, checked)}
              />
              {set.title}
            </label>
          }
        </div>
      </fieldset>
      if @problem is some(message) { <p class="alert danger" role="alert">{message}</p> }
      <footer>
        <button type="button" on.click={on.close()}>"Close"</button>
        <button class="primary">"Book it"</button>
      </footer>
    </form>
  </dialog.AlertDialog>
}
