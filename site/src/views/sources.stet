// The shortlist of trays for one instrument.
import icons { Icon }
import ../instruments { Instrument }
import ../request
import ../session
import ../shortlist { Offer }
import ../trays { Tray }
import ../wording

pub view Sources(instrument: Instrument) {
  live offers = shortlist.shortlist(session.today, instrument, request.room)
  live left_out = shortlist.left_out(session.today, instrument)

  <section class="sources" aria-label="Shortlist">
    if @offers.is_empty() {
      <p class="alert warning">"No sealed tray or pack holds one right now."</p>
    }
    for index, offer in @offers { <Source rank={index + 1} offer={offer}/> }
    if not @left_out.is_empty() { <LeftOut trays={@left_out}/> }
  </section>
}

view Source(rank: Int, offer: Offer) {
  <div class="source" data-verdict={offer.verdict}>
    <span class="rank">"{rank}"</span>
    <span class="name">
      <strong>{offer.tray.kit.title()}</strong>
      <span class="code">{offer.tray.code}</span>
      <Badge offer={offer}/>
    </span>
    <span class="facts">
      <span class="place"><Icon name={icons.map_pin}/>{offer.tray.place.label()}</span>
      <span class="washing">
        <Icon name={icons.droplets}/>"{wording.washing(offer.tray.kit)} to wash"
      </span>
    </span>
    <span class="effect">{wording.effect(session.today, offer)}</span>
  </div>
}

view Badge(offer: Offer) {
  <span
    class="badge"
    class.success={offer.verdict == :free}
    class.warning={offer.verdict == :no_added_risk}
    class.danger={offer.verdict == :risky}
  >
    {wording.verdict(offer)}
  </span>
}

// These are named so that nobody goes looking for them, but they can't be picked.
view LeftOut(trays: [Tray]) {
  <aside class="left-out">
    <h3>"Holds one, but can't be offered"</h3>
    <ul>
      for tray in trays {
        <li><span class="code">{tray.code}</span>" {wording.status(tray, session.today.now)}"</li>
      }
    </ul>
  </aside>
}
