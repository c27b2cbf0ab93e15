// The warnings that are shown on every screen.
import icons { Icon }
import ../glossary
import ../saving { Fallback }
import ../session
import ../shortfalls
import ../wording

pub view Alerts() {
  <div class="saving">
    if session.is_unsaved or glossary.is_unsaved { <Unsaved/> }
    if not saving.dropped.is_empty() { <Dropped/> }
  </div>
  if session.fallback is some(fallback) { <UnreadableDay fallback={fallback}/> }
  if glossary.fallback is some(fallback) { <UnreadableNicknames fallback={fallback}/> }
  <Shortfalls/>
}

view Unsaved() {
  <Alert class="warning" headline="Your changes couldn't be saved on this device.">
    if session.is_unsaved { <p>"A reload would lose your changes to the day."</p> }
    if glossary.is_unsaved { <p>"A reload would lose your changes to the nicknames."</p> }
  </Alert>
}

view Dropped() {
  <Alert
    class="danger dropped"
    headline="These were dropped when another tab saved. Enter them again if need be."
  >
    <ul>
      for i, line in saving.dropped key i { <li>{line}</li> }
    </ul>
    <button class="small" on.click={saving.dismiss_dropped()}>"Dismiss the list"</button>
  </Alert>
}

view UnreadableDay(fallback: Fallback) {
  match fallback {
    :own_copy => <Alert
      class="warning"
      headline="The saved day can't be read, and a reload would lose this tab's copy."
    />
    :default => <Alert
      class="warning"
      headline="The saved day couldn't be read, so this is a fresh one."
    >
      <p>"Trays that you opened or quarantined will show as sealed until you log them again."</p>
    </Alert>
  }
}

view UnreadableNicknames(fallback: Fallback) {
  match fallback {
    :own_copy => <Alert
      class="warning"
      headline="Your saved nicknames can't be read, and a reload would lose this tab's copy."
    />
    :default => <Alert
      class="warning"
      headline="Your nicknames couldn't be read, so the search goes on without them."
    >
      <p>"You can add them again. This doesn't affect the day."</p>
    </Alert>
  }
}

view Shortfalls() {
  live found = shortfalls.among(:later, session.today)

  if @found.is_empty() { return }

  <Alert
    class="danger shortfalls"
    headline="No tray can be called free while a later booking is short."
  >
    for i, shortfall in @found key i {
      <p>{wording.shortfall(session.today, shortfall, :will)}</p>
    }
  </Alert>
}

view Alert(headline: Str, children: view(), ...div) {
  <div class="alert" role="alert" ...>
    <Icon name={icons.triangle_alert}/>
    <div>
      <strong>{headline}</strong>
      children()
    </div>
  </div>
}
