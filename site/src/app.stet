// The page's frame.
import icons { Icon }
import widgets/dialog
import widgets/toasts
import widgets/tooltips
import ./views/finder { Finder }

view Page() {
  <div class="page">
    <header class="masthead">
      <hgroup>
        <h1><Icon name={icons.package_open}/>"Which Tray to Open"</h1>
        <p>"Find one more instrument without leaving a later case short."</p>
      </hgroup>
    </header>
    <main><Finder/></main>
    <dialog.ConfirmDialog/>
    <toasts.ToastList/>
    <tooltips.Tooltips/>
  </div>
}
