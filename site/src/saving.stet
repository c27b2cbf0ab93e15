// Keeps a value in the browser, the same in every tab, even when a save fails.
import json { Json }
import storage

// What this tab made of a saved value, and couldn't save.
pub data Draft<T> { base: T, value: T }

// A change that can't be saved becomes a draft. That's saved with the next change, or is given to
// `on.drop` if another tab saves first. The caller makes the slot, so that check can see what's
// saved in it, and passes the same key, default and `from_text` here.
pub helper kept<T: Json + Copy + Equal + Owned>(
  slot: storage.slot<T>,
  key: Str,
  default: T,
  from_text: fn(Str) -> T?,
  on.drop: Draft<T>,
) {
  live other_tabs = storage.watch(key, on.outside_change: catch_up())

  // What was in storage at the last look.
  var text = Storage.get(:local, key)
  var draft: Draft<T>? = none

  // Reading the day replays its whole log, so the slot's reading is used while there is one. A slot
  // whose save has failed reads nothing more until one works.
  pub live saved = if slot.has_failed { from_text(try @text) } else { slot.found }

  pub live value = @draft?.value else @saved else default
  pub live is_unsaved = @draft is not none
  pub live is_unreadable = @text is not none and @saved is none

  // Takes in another tab's save, even one that this tab hasn't been told of yet.
  fn catch_up() {
    slot.read_again()
    latest = Storage.get(:local, key)
    if latest == @text { return }
    @text = latest
    if @draft.take() is some(unsaved) { on.drop(unsaved) }
  }

  pub fn change<E>(make_change: pure fn(edit T) fails E) fails E {
    catch_up()
    var changed = copy @value
    make_change(edit changed)
    @draft = none

    // A save that changed nothing could still cost another tab its draft.
    if changed == (@saved else default) { return }
    slot.set(changed)
    if slot.has_failed {
      @draft = Draft { base: @saved else default, value: slot.value }
    }
  }

  pub fn erase() {
    _ = Storage.set(:local, key, none)
    catch_up()
  }
}

// What has been dropped, in words. It's this tab's alone, and outlasts a reload.
data DroppedList { lines: List<Text> = [] }
DroppedList is Json

live list = storage.slot("which-tray-dropped", DroppedList {}, area: :session, shows_notice: false)

pub live dropped = @list.value.lines

pub fn list_as_dropped(lines: [Text]) { @list.change(it => it.lines.extend(lines)) }

pub fn dismiss_dropped() { @list.set(DroppedList {}) }
