// The page's frame.
import icons { Icon }
import widgets/dialog
import widgets/tabs
import widgets/toasts
import widgets/tooltips
import ./glossary
import ./request
import ./saving
import ./session
import ./shortfalls
import ./wording
import ./views/bookings { Bookings }
import ./views/clock_dial { ClockDial }
import ./views/finder { Finder }
import ./views/log { Log }
import ./views/stock { Stock }

// The day is only ever started over after the person has agreed to it.
claim before session.start_over(_) { dialog.confirm returned true }

// A risky tray is only ever opened after the person has agreed to it, and no button goes around
// that.
claim before request.log_opening(offer, _, _, _) {
  offer.verdict != :risky or dialog.confirm returned true
}

claim before session.record_with_undo(act) { act is not :open(..) }
claim never uses session.record except [request.log_opening, session.record_with_undo]

table Screen | label: Str {
  search     | "Search"
  bookings   | "Bookings"
  stock      | "Stock"
  log        | "Log"
}

var screen = Screen.search

view Page() {
  <div class="page">
    <header class="masthead">
      <hgroup>
        <h1><Icon name={icons.package_open}/>"Which Tray to Open"</h1>
        <p>"Find one more instrument without leaving a later case short."</p>
      </hgroup>
      <ClockDial/>
    </header>
    <nav>
      <tabs.Tabs
        id="screens"
        aria-label="Screens"
        items={Screen.all}
        selected={@screen}
        on.select={@screen = value}
      >
        view label(screen) { {screen.label} }
      </tabs.Tabs>
    </nav>
    <main>
      <div class="saving">
        if session.is_unsaved or glossary.is_unsaved { <Unsaved/> }
        if not saving.dropped.is_empty() { <Dropped/> }
      </div>
      if session.is_save_unreadable { <LostSave/> }
      if glossary.is_unreadable { <LostNicknames/> }
      <Shortfalls/>
      <tabs.Panel id="screens">
        match @screen {
          :search => <Finder/>
          :bookings => <Bookings/>
          :stock => <Stock/>
          :log => <Log/>
        }
      </tabs.Panel>
    </main>
    <footer>"The stock and the bookings are made up. This isn't for clinical use."</footer>
    <dialog.ConfirmDialog/>
    <toasts.ToastList/>
    <tooltips.Tooltips/>
  </div>
}

view Unsaved() {
  <div class="alert warning" role="alert">
    <Icon name={icons.triangle_alert}/>
    <div>
      <strong>"Your changes couldn't be saved on this device."</strong>
      if session.is_unsaved { <p>"A reload would lose your changes to the day."</p> }
      if glossary.is_unsaved {
        <p>"A reload would lose your changes to the nicknames."</p>
      }
    </div>
  </div>
}

view Dropped() {
  <div class="alert danger dropped" role="alert">
    <Icon name={icons.triangle_alert}/>
    <div>
      <strong>"These were dropped when another tab saved. Enter them again if need be."</strong>
      <ul>
        for i, line in saving.dropped key i { <li>{line}</li> }
      </ul>
      <button class="small" on.click={saving.dismiss_dropped()}>"Dismiss the list"</button>
    </div>
  </div>
}

view LostSave() {
  <div class="alert warning" role="alert">
    <Icon name={icons.triangle_alert}/>
    <div>
      <strong>"The saved day couldn't be read, so this is a fresh one."</strong>
      <p>"Trays that you opened or quarantined will show as sealed until you log them again."</p>
    </div>
  </div>
}

view LostNicknames() {
  <div class="alert warning" role="alert">
    <Icon name={icons.triangle_alert}/>
    <div>
      <strong>"Your nicknames couldn't be read, so the search goes on without them."</strong>
      <p>"You can add them again. This doesn't affect the day."</p>
    </div>
  </div>
}

// This is on every screen, since it's why no tray is being called free.
view Shortfalls() {
  live found = shortfalls.among(:later, session.today)

  if @found.is_empty() { return }

  <div class="alert danger shortfalls" role="alert">
    <Icon name={icons.triangle_alert}/>
    <div>
      <strong>"No tray can be called free while a later booking is short."</strong>
      for i, shortfall in @found key i {
        <p>{wording.shortfall(session.today, shortfall, :will)}</p>
      }
    </div>
  </div>
}
