// The nicknames that have been added in this browser, which are the same in every tab. They're
// saved apart from the day, so that neither can change the other or be lost with it.
import storage
import ./instruments { Instrument }
import ./nicknames { Nickname, Nicknames }

live store = storage.slot("which-tray-nicknames", Nicknames())

pub live own = @store.value.added
pub live is_unreadable = @store.is_unreadable

pub fn add(instrument: Instrument, typed: Str) {
  @store.change(saved => saved.add(instrument, typed))
}

pub fn remove(nickname: Nickname) { @store.change(saved => saved.remove(nickname)) }
