// The page's frame.
import icons { Icon }
import widgets/dialog
import widgets/tabs
import widgets/toasts
import widgets/tooltips
import ./request
import ./session
import ./views/alerts { Alerts }
import ./views/bookings { Bookings }
import ./views/clock_dial { ClockDial }
import ./views/finder { Finder }
import ./views/log { Log }
import ./views/stock { Stock }

// The day is only ever started over after the person has agreed to it.
claim before session.start_over(_) { dialog.confirm returned true }

// A risky tray is only ever opened after the person has agreed to it, and no button goes around
// that.
claim before request.log_opening(offer, _, _, _) {
  offer.verdict != :risky or dialog.confirm returned true
}

claim before session.record_with_undo(act) { act is not :open(..) }
claim never uses session.record except [request.log_opening, session.record_with_undo]

table Screen | label: Str {
  search     | "Search"
  bookings   | "Bookings"
  stock      | "Stock"
  log        | "Log"
}

var screen = Screen.search

view Page() {
  <div class="page">
    <header class="masthead">
      <hgroup>
        <h1><Icon name={icons.package_open}/>"Which Tray to Open"</h1>
        <p>"Find one more instrument without leaving a later case short."</p>
      </hgroup>
      <ClockDial/>
    </header>
    <nav>
      <tabs.Tabs
        id="screens"
        aria-label="Screens"
        items={Screen.all}
        selected={@screen}
        on.select={@screen = value}
      >
        view label(screen) { {screen.label} }
      </tabs.Tabs>
    </nav>
    <main>
      <Alerts/>
      <tabs.Panel id="screens">
        match @screen {
          :search => <Finder/>
          :bookings => <Bookings/>
          :stock => <Stock/>
          :log => <Log/>
        }
      </tabs.Panel>
    </main>
    <footer>"The stock and the bookings are made up. This isn't for clinical use."</footer>
    <dialog.ConfirmDialog/>
    <toasts.ToastList/>
    <tooltips.Tooltips/>
  </div>
}
