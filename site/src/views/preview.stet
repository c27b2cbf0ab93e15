// What opening one tray would do.
import ../clock { span, time }
import ../forecast
import ../instruments { Instrument }
import ../request
import ../session
import ../shortfalls { Shortfall }
import ../shortlist { Offer }
import ../trays { Tray, Trip }
import ../wording
import ./contents { Contents }
import ./racks { Racks }
import ./timeline { Bar, Lane, Timeline }

pub view Preview(offer: Offer, wanted: Instrument) {
  (tray, trip) = (offer.tray, offer.trip)

  <article class="panel preview" aria-label="If you open {tray.code}">
    <header>
      <hgroup>
        <h3>"If you open {tray.code}"</h3>
        <p>
          "Washing starts at {time(trip.used_until)} and the turnaround is {span(tray.kit.turnaround())}, "
          "so it's back at {time(trip.back_at)}."
        </p>
      </hgroup>
      <button
        class={if offer.verdict == :risky { "danger" } else { "primary" }}
        on.click={request.open(offer, wanted)}
      >
        "Open {tray.code} for {request.room.label}"
      </button>
    </header>
    <Forecast offer={offer}/>
    <section class="washed-up">
      <h4>"{wording.washing(tray.kit)} to wash " <small>{wording.unused(tray.kit)}</small></h4>
      <Contents kit={tray.kit} wanted={wanted}/>
    </section>
    <section class="whereabouts">
      <h4>"{tray.place.label()} " <small>{wording.expiry(tray)}</small></h4>
      <Racks day={session.today} marked={tray.code}/>
    </section>
  </article>
}

view Forecast(offer: Offer) {
  live future = forecast.forecast(session.today, offer, request.room)

  <figure>
    <div
      class="scroller"
      tabindex="0"
      role="group"
      aria-label="The day for each {offer.tray.kit.title()}"
    >
      <Timeline now={session.today.now}>
        for tray in @future.trays {
          <Lane label={tray.code} is_marked={tray.code == offer.tray.code}>
            for i, trip in tray.trips key i {
              <TripBar trip={trip} is_proposed={proposes(offer, tray, trip)}/>
            }
            if tray.ready_at() is none { <Unusable tray={tray}/> }
          </Lane>
        }
        for i, shortfall in @future.shortfalls key i { <ShortfallLane shortfall={shortfall}/> }
      </Timeline>
    </div>
    <figcaption>
      <span><i class="swatch proposed"></i>"This opening"</span>
      <span><i class="swatch"></i>"In use"</span>
      <span><i class="swatch washed"></i>"Washing and sterilizing"</span>
      <span><i class="swatch now"></i>"Now"</span>
    </figcaption>
  </figure>
  <details>
    <summary>"Exact times"</summary>
    <ul class="times">
      for tray in @future.trays {
        for i, trip in tray.trips key i {
          <li>
            <span class="code">{tray.code}</span>" "
            <span>{describe(trip, proposes(offer, tray, trip))}</span>
          </li>
        }
      }
    </ul>
  </details>
}

fn proposes(offer: Offer, tray: Tray, trip: Trip) -> Bool {
  tray.code == offer.tray.code and trip == offer.trip
}

fn caption(trip: Trip, is_proposed: Bool) -> Text {
  match trip.purpose {
    :booked(id) => session.today.booking(id).title
    :extra(_) if is_proposed => "For {request.room.label}"
    :extra(_) => "Opened"
    :resterilizing => "Resterilizing"
  }
}

fn describe(trip: Trip, is_proposed: Bool) -> Text {
  "{caption(trip, is_proposed)}: opened at {time(trip.opened_at)}, back at {time(trip.back_at)}"
}

view TripBar(trip: Trip, is_proposed: Bool) {
  (title, summary) = (caption(trip, is_proposed), describe(trip, is_proposed))

  <div class="trip" class.proposed={is_proposed} role="img" aria-label={summary}>
    <Bar from={trip.opened_at} to={trip.back_at} class="washed"><i></i></Bar>
    <Bar from={trip.opened_at} to={trip.used_until} class="used"><i></i></Bar>
    <Bar from={trip.opened_at} to={trip.back_at} class="caption" data-tip={summary}>{title}</Bar>
  </div>
}

view Unusable(tray: Tray) {
  <span class="unusable">{wording.status(tray, session.today.now)}</span>
}

view ShortfallLane(shortfall: Shortfall) {
  need = shortfall.need

  <Lane label="No tray" is_marked={true}>
    <Bar from={need.start} to={shortfall.arrives_at else need.end} class="caption shortfall">
      {session.today.booking(need.booking).title}
    </Bar>
  </Lane>
}
