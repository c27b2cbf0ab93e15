// Keeps a value in the browser, the same in every tab, even when a save fails.
import json { Json }
import storage

// What a tab has gone on with, in place of a save that can't be read.
pub type Fallback = own_copy | default

// What this tab made of a saved value, and couldn't save.
pub data Draft<T> { base: T, value: T, fallback: Fallback? }

// A change that can't be saved becomes a draft. That's saved with the next change, or is given to
// `on.drop` if another tab saves first. The caller makes the slot, so that check can see what's
// saved in it, and passes the same key, default and `from_text` here.
pub helper kept<T: Json + Copy + Equal + Owned>(
  slot: storage.slot<T>,
  key: Str,
  default: T,
  from_text: fn(Str) -> T?,
  on.drop: Draft<T>,
) {
  live other_tabs = storage.watch(key, on.outside_change: catch_up())

  // What was in storage at the last look.
  var text = Storage.get(:local, key)
  var draft: Draft<T>? = none

  // Reading the day replays its whole log, so the slot's reading is used while there is one. A slot
  // whose save has failed reads nothing more until one works.
  pub live saved = if slot.has_failed {
    from_text(try @text)
  } else if slot.is_unreadable {
    none
  } else {
    slot.found
  }

  // A slot holds on to its last reading when the save becomes unreadable.
  live own_copy = if slot.is_unreadable and not slot.has_failed { slot.found } else { none }

  pub live value = @draft?.value else @saved else @own_copy else default
  pub live is_unsaved = @draft is not none

  // This is none unless the save is unreadable. A save that fails leaves it as it was.
  pub live fallback: Fallback? = if @draft is some(draft) {
    draft.fallback
  } else if @own_copy is not none {
    :own_copy
  } else if @text is not none and @saved is none {
    :default
  } else {
    none
  }

  // Takes in another tab's save, even one that this tab hasn't been told of yet.
  fn catch_up() {
    slot.read_again()
    latest = Storage.get(:local, key)
    if latest == @text { return }
    @text = latest
    if @draft.take() is some(unsaved) { on.drop(unsaved) }
  }

  pub fn change<E>(make_change: pure fn(edit T) fails E) fails E {
    catch_up()
    var changed = copy @value
    make_change(edit changed)
    began_with = copy @fallback
    is_new = if began_with == :own_copy {
      @is_unsaved or changed != @value
    } else {
      changed != (@saved else default)
    }

    @draft = none

    // A save that changed nothing could still cost another tab its draft.
    if not is_new { return }
    slot.set(changed)
    if slot.has_failed {
      @draft = Draft { base: @saved else default, value: slot.value, fallback: began_with }
    }
  }

  pub fn erase() {
    _ = Storage.set(:local, key, none)
    catch_up()
  }
}

// What has been dropped, in words. It's this tab's alone, and outlasts a reload.
data DroppedList { lines: List<Text> = [] }
DroppedList is Json

live list = storage.slot("which-tray-dropped", DroppedList {}, area: :session, shows_notice: false)

pub live dropped = @list.value.lines

pub fn list_as_dropped(lines: [Text]) { @list.change(it => it.lines.extend(lines)) }

pub fn dismiss_dropped() { @list.set(DroppedList {}) }
