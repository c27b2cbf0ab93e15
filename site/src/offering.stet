// What's shown for an instrument: the shortlist, less any tray that only an unsaved change has
// freed. A reload would lose that change, and no other tab has it.
import ./day { Day, Room }
import ./instruments { Instrument }
import ./shortlist { Offer }
import ./trays { Tray }

pub data Offering {
  offers: List<Offer>,
  // These hold the instrument, but aren't sealed.
  left_out: List<Tray>,
  // These are sealed in this tab's day, but not in the saved one.
  withheld: List<Tray>,
}

// `saved` is the day that's in storage, if `today` has changes that aren't.
pub fn of(today: Day, saved: Day?, instrument: Instrument, room: Room) -> Offering {
  // Just the trays that are out in the saved day are taken off, and the rest keep their order.
  claim result.offers == shortlist.shortlist(today, instrument, room)
    .filter(offer => not is_out_in(saved, offer.tray.code, today.now))

  sealed = shortlist.shortlist(today, instrument, room)
  Offering {
    offers: sealed.filter(offer => not is_withheld(offer.tray, saved, today.now)),
    left_out: shortlist.left_out(today, instrument),
    withheld: sealed.filter(offer => is_withheld(offer.tray, saved, today.now)).map(it => it.tray),
  }
}

// The saved day has the tray in quarantine, or as opened and not back by its own clock or by `now`.
spec fn is_out_in(saved: Day?, code: Str, now: Int) -> Bool {
  saved is some(stored) and any tray in stored.trays {
    tray.code == code
      and (tray.is_quarantined
        or (tray.days_left >= 0
          and any trip in tray.trips { stored.now < trip.back_at and now < trip.back_at }))
  }
}

// A tray that's simply back by this tab's clock is offered, even if that move isn't saved.
fn is_withheld(tray: Tray, saved: Day?, now: Int) -> Bool {
  claim result == is_out_in(saved, tray.code, now)

  some(stored) = saved else return false
  stored.trays.any(it => {
    it.code == tray.code and it.status(max(stored.now, now)) is :opened | :quarantined
  })
}
