// The nicknames that have been added in this browser, which are the same in every tab. They're
// saved apart from the day, so that neither can change the other or be lost with it.
import json
import storage
import ./instruments { Instrument }
import ./nicknames { Nickname, Nicknames }
import ./saving
import ./wording

const save_key = "which-tray-nicknames"

live slot = storage.slot(save_key, Nicknames(), shows_notice: false)

live store = saving.kept(
  @slot,
  save_key,
  Nicknames(),
  json.try_decode<Nicknames>,
  on.drop: saving.list_as_dropped(wording.nickname_changes(value.base.added, value.value.added)),
)

pub live own = @store.value.added
pub live fallback = @store.fallback
pub live is_unsaved = @store.is_unsaved

pub fn add(instrument: Instrument, typed: Str) {
  @store.change(saved => saved.add(instrument, typed))
}

pub fn remove(nickname: Nickname) { @store.change(saved => saved.remove(nickname)) }
