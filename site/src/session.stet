// The day as it stands, which is saved in the browser and is the same in every tab.
import storage
import widgets/toasts
import ./acts { Act }
import ./clock
import ./journal { Entry, Journal, TooLate }
import ./saving
import ./wording

const save_key = "which-tray"

live slot = storage.slot(save_key, journal.fresh(), from_text: journal.read, shows_notice: false)

live store = saving.kept(
  @slot,
  save_key,
  journal.fresh(),
  journal.read,
  on.drop: saving.list_as_dropped(wording.log_changes(value.base.entries, value.value.entries)),
)

pub live log = @store.value
pub live today = @log.today()
pub live fallback = @store.fallback
pub live is_unsaved = @store.is_unsaved

// The day that a reload would bring back, while that isn't today.
pub live saved_day = if @is_unsaved { @store.saved?.today() } else { none }

type Outdated {}

// `seen` is the log that the person had before them when they decided. If another tab has changed
// it since, the verdict that they read may no longer hold, so nothing is done.
pub fn record(act: Act, seen: Journal) -> Bool {
  @store.change(saved => {
    if saved != seen { fail Outdated {} }
    saved.record(act)
  }) catch _ {
    say_nothing_was_done()
    return false
  }

  true
}

pub action record_with_undo(act: Act) {
  restart if running

  if not record(act, copy @log) { return }
  entries = copy @log.entries
  if await toasts.show_with_button(wording.notice(act), "Undo") { _ = undo(entries) }
}

// Removes the latest act's toast. The act can still be undone from the log.
pub fn dismiss_undo() { record_with_undo.stop() }

// Takes back the last of `entries`, unless the log or the clock has moved on from them.
pub fn undo(entries: List<Entry>) -> Bool {
  @store.change(saved => {
    if saved.entries != entries { fail Outdated {} }
    saved.undo()
  }) catch refusal {
    reason = match refusal {
      Outdated(_) => "That can't be undone from here, because the log has changed since."
      TooLate(entry) => "To undo that, the clock has to go back to {clock.time(entry.at)}."
    }

    toasts.show(reason, kind: :warning)
    return false
  }

  true
}

pub fn set_clock(time: Int) { @store.change(saved => saved.set_clock(time)) }

// Erases `entries`, unless the log has moved on from them.
pub fn start_over(entries: List<Entry>) {
  @store.change(saved => {
    if saved.entries != entries { fail Outdated {} }
    saved = journal.fresh()
  }) catch _ {
    say_nothing_was_done()
    return
  }

  // An unreadable save is still there if the tab's day was fresh already, or if storage is full.
  if @fallback is not none { @store.erase() }
}

fn say_nothing_was_done() {
  toasts.show("Nothing was done, because the day has just changed. Look again.", kind: :warning)
}
