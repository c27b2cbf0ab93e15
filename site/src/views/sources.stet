// The shortlist of trays for one instrument.
import icons { Icon }
import ../instruments { Instrument }
import ../offering
import ../request
import ../session
import ../shortlist { Offer }
import ../trays { Tray }
import ../wording
import ./preview { Preview }

pub view Sources(instrument: Instrument) {
  live found = offering.of(session.today, session.saved_day, instrument, request.room)

  var chosen: Size? = none
  live shown =
    @found.offers.first_where(offer => offer.position == @chosen) else @found.offers.first()

  // The last row takes up the slack, so a tall preview beside the list doesn't stretch the others.
  <section
    class="sources"
    aria-label="Shortlist"
    style.grid-template-rows="repeat({@found.offers.size + 1}, auto) 1fr"
  >
    if @found.offers.is_empty() {
      <p class="alert warning">"No sealed tray or pack holds one right now."</p>
    }
    for index, offer in @found.offers {
      is_shown = offer.position == @shown?.position
      <Source
        rank={index + 1}
        offer={offer}
        is_shown={is_shown}
        on.show={@chosen = offer.position}
      />
      if is_shown {
        <div class="beside" class.unasked={offer.position != @chosen}>
          <Preview offer={offer} wanted={instrument}/>
        </div>
      }
    }
    if @found.left_out.size + @found.withheld.size > 0 {
      <LeftOut trays={@found.left_out} withheld={@found.withheld}/>
    }
  </section>
}

view Source(rank: Int, offer: Offer, is_shown: Bool, on.show) {
  <button
    class="plain source"
    data-verdict={offer.verdict}
    aria-current={is_shown}
    on.click={on.show()}
  >
    <span class="rank">"{rank}"</span>
    <span class="name">
      <strong>{offer.tray.kit.title()}</strong>
      <span class="code">{offer.tray.code}</span>
      <Badge offer={offer}/>
    </span>
    <span class="facts">
      <span class="place"><Icon name={icons.map_pin}/>{offer.tray.place.label()}</span>
      <span class="washing">
        <Icon name={icons.droplets}/>"{wording.washing(offer.tray.kit)} to wash"
      </span>
    </span>
    <span class="effect">{wording.effect(session.today, offer)}</span>
  </button>
}

view Badge(offer: Offer) {
  <span
    class="badge"
    class.success={offer.verdict == :free}
    class.warning={offer.verdict == :no_added_risk}
    class.danger={offer.verdict == :risky}
  >
    {wording.verdict(offer)}
  </span>
}

// These are named so that nobody goes looking for them, but they can't be picked.
view LeftOut(trays: [Tray], withheld: [Tray]) {
  <aside class="left-out">
    <h3>"Holds one, but can't be offered"</h3>
    <ul>
      for tray in trays {
        <li><span class="code">{tray.code}</span>" {wording.status(tray, session.today.now)}"</li>
      }
      for tray in withheld {
        <li><span class="code">{tray.code}</span>" Opened or quarantined in the saved day"</li>
      }
    </ul>
  </aside>
}
