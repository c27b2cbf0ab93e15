// Keeps a value in the browser, the same in every tab, even when a save fails.
import json { Json }
import storage

// What this tab made of a saved value, and couldn't save.
pub data Draft<T> { base: T, value: T }

// A slot whose save has failed stops following other tabs, and won't save over them. So from then
// until a save works, this follows the saved text by itself. When another tab changes that, the
// draft is given to `on.drop`. The caller makes the slot, so that check can see what's saved in it,
// and passes the same key, default and `from_text` here.
pub helper kept<T: Json + Copy + Equal + Owned>(
  slot: storage.slot<T>,
  key: Str,
  default: T,
  from_text: fn(Str) -> T?,
  on.drop: Draft<T>,
) {
  live other_tabs = storage.watch(key, on.outside_change: catch_up())

  var text: Text? = none
  var draft: Draft<T>? = none

  pub live saved = if slot.has_failed { from_text(try @text) } else { slot.found }
  pub live value = @draft?.value else @saved else default
  pub live is_unsaved = @draft is not none

  pub live is_unreadable = if slot.has_failed {
    @text is not none and @saved is none
  } else {
    slot.is_unreadable
  }

  fn catch_up() {
    latest = Storage.get(:local, key)
    if latest == @text { return }
    @text = latest
    if @draft.take() is some(lost) { on.drop(lost) }
  }

  pub fn change<E>(make_change: pure fn(edit T) fails E) fails E {
    catch_up()
    base = @saved else default
    if slot.has_failed {
      var changed = copy @value
      make_change(edit changed)

      // A save that changed nothing could still cost another tab its draft.
      if changed == base {
        @draft = none
        return
      }

      slot.set(changed)
    } else {
      slot.change(make_change)
    }

    @draft = if slot.has_failed { Draft { base, value: slot.value } } else { none }
  }

  pub fn erase() {
    _ = Storage.set(:local, key, none)
    catch_up()
  }
}

// What has been dropped, in words. It's this tab's alone, and outlasts a reload.
data Losses { lines: List<Text> = [] }
Losses is Json

live losses = storage.slot("which-tray-dropped", Losses {}, area: :session, shows_notice: false)

pub live dropped = @losses.value.lines

pub fn list_as_dropped(lines: [Text]) { @losses.change(it => it.lines.extend(lines)) }

pub fn dismiss_dropped() { @losses.set(Losses {}) }
