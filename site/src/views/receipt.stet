// Says where to fetch the tray that has just been logged as opened.
import icons { Icon }
import ../clock { time }
import ../journal { Entry }
import ../session
import ../wording
import ./racks { Racks }

pub view Receipt(entry: Entry, on.done) {
  :open(code, room, _) = entry.act else return
  tray = session.today.trays.first_where(it => it.code == code) else return
  trip = tray.trips.first_where(it => it.opened_at == entry.at) else return

  <section class="panel receipt" aria-label="Opened">
    <hgroup>
      <h2 id="receipt" tabindex="-1">
        <Icon name={icons.package_check}/>"Take {code} from {tray.place.label()} to {room.label}"
      </h2>
      <p>
        "It's logged as opened at {time(entry.at)}. That sends {wording.washing(tray.kit)} for washing "
        "at {time(trip.used_until)}, and it's back at {time(trip.back_at)}."
      </p>
    </hgroup>
    <Racks day={session.today} marked={code}/>
    <div class="row">
      <button class="primary" on.click={on.done()}>"Find another instrument"</button>
      if session.log.entries.last() == entry {
        <button on.click={undo()}>
          <Icon name={icons.undo_2}/>"Undo"
        </button>
      }
    </div>
  </section>
}

fn undo() {
  if session.undo(copy session.log.entries) { Window.focus("answer") }
}
