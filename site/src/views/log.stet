// What has been done today, and the ways to take it back.
import icons { Icon }
import widgets/dialog
import ../clock { time }
import ../session
import ../wording

pub view Log() {
  <section class="panel" tabindex="-1">
    <header>
      <hgroup>
        <h2>"Today's log"</h2>
        <p>"It's kept in this browser, and goes nowhere else."</p>
      </hgroup>
      <div class="row">
        // There's no redo, so the second click of a double click is ignored.
        <button
          disabled={session.log.entries.is_empty()}
          on.click={if event.click_count <= 1 { _ = session.undo(copy session.log.entries) }}
        >
          <Icon name={icons.undo_2}/>"Undo the latest"
        </button>
        <button class="ghost" on.click={start_over()}>
          <Icon name={icons.rotate_ccw}/>"Start the day over"
        </button>
      </div>
    </header>
    if session.log.entries.is_empty() {
      <p class="empty">"Nothing has been logged yet. Trays that you open will be listed here."</p>
    } else {
      <ol class="list entries">
        for i, entry in session.log.entries.reversed() key i {
          <li><div><strong>{time(entry.at)}</strong>" {wording.deed(entry.act)}"</div></li>
        }
      </ol>
    }
  </section>
}

action start_over() {
  skip if running

  entries = copy session.log.entries
  detail = "This empties the log, and puts the stock, the bookings and the clock back as they were."
  if await dialog.confirm(
    "Start the day over?",
    detail: detail,
    accept: "Start over",
    is_destructive: true,
  ) {
    session.start_over(entries)
  }
}
