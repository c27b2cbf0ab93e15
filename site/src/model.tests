// Lives through generated days twice, in the page's own code and in a plain model, and compares.
//
// The model is written from README.md. It steps through the minutes and keeps no trips or plans. It
// shares only the sample and the kits' tables with the code that it checks, and should stay that
// way.
import json
import ./acts { Act }
import ./clock { Minute }
import ./day { Booking, Day, Room }
import ./forecast
import ./impact
import ./instruments { Instrument }
import ./journal { Journal, TooLate }
import ./kits { Kit, TraySet }
import ./moves { Move }
import ./sample
import ./schedule
import ./shortfalls { Shortfall }
import ./shortlist
import ./suggestion
import ./trays { Place, Tray }
import ./wording

const first_minute = 7 * 60
const last_minute = 19 * 60
const closing_minute = 21 * 60

// `opened_for` is the case that it last left its shelf for.
data Item {
  code: Text,
  kit: Kit,
  days_left: Int,
  is_quarantined: Bool,
  away_until: Int = 0,
  opened_for: Int? = none,
}

// A tray that a case has had, and the minute that it came.
data Handout { booking: Int, kit: Kit, code: Text, at: Int }

// A kit that a case lacks at its start. `until` is when it comes, or none if the case goes without.
data PlainShortfall { booking: Int, kit: Kit, until: Int? }

data Model {
  now: Int,
  items: List<Item>,
  cases: List<Booking>,
  handouts: List<Handout> = [],
  // The kits that cases under way are waiting for, in the order that they began to wait.
  queue: List<(Booking, Kit)> = [],
}

// `start` is a day on which nothing has happened yet.
fn model_of(start: Day) -> Model {
  items = start.trays.map(it => {
    Item { code: it.code, kit: it.kit, days_left: it.days_left, is_quarantined: it.is_quarantined }
  })

  Model { now: first_minute, items, cases: start.bookings }
}

fn Item.is_fit(self) -> Bool { @days_left >= 0 and not @is_quarantined }

fn Item.is_sealed(self, now: Int) -> Bool { @is_fit() and @away_until <= now }

fn Item.wash_from(edit self, minute: Int) {
  @away_until = minute + @kit.turnaround()
  @days_left = 180
  @is_quarantined = false
  @opened_for = none
}

fn Item.go_with(edit self, case: Booking) {
  @wash_from(case.end)
  @opened_for = case.id
}

fn Model.at(self, until: Int) -> Model {
  var later = copy self
  while later.now < until {
    later.now += 1
    for case in @cases {
      if case.start != later.now { continue }
      for kit in case.kits {
        if later.handout(case, kit) is none { later.queue.push((case, kit)) }
      }
    }

    for (case, kit) in replace(edit later.queue, []) {
      if later.now < case.end { later.serve(case, kit) }
    }
  }

  later
}

// The case takes the tray that has waited longest on its shelf, or else goes on waiting.
fn Model.serve(edit self, case: Booking, kit: Kit) {
  first = @items.filter(it => it.kit == kit and it.is_sealed(@now)).min_by(it => it.away_until)
  if first is some(item) {
    @handouts.push(Handout { booking: case.id, kit, code: item.code, at: @now })
    @items[@index_of(item.code)].go_with(case)
  } else {
    @queue.push((case, kit))
  }
}

fn Model.handout(self, case: Booking, kit: Kit) -> Handout? {
  @handouts.first_where(it => it.booking == case.id and it.kit == kit)
}

fn Model.index_of(self, code: Str) -> Size {
  @items.find_where(it => it.code == code) else panic("no such tray")
}

// Looks ahead a minute at a time for a patient in the room.
fn Model.patient_in(self, room: Room) -> Booking? {
  for minute in @now..closing_minute {
    for case in @cases {
      if case.room == room and case.start <= minute < case.end { return case }
    }
  }

  none
}

// Returns none if the act is refused.
fn Model.after(self, act: Act) -> Model? {
  var next = copy self
  match act {
    :open(code, room, instrument) => {
      edit item = next.items[@index_of(code)]
      if not (item.is_sealed(@now) and holds(item.kit, instrument)) { return none }
      if @patient_in(room) is some(case) { item.go_with(case) } else { item.wash_from(@now) }
      if @patient_in(room) is some(case)
          and case.start > @now
          and case.kits.has(item.kit)
          and @handout(case, item.kit) is none {
        next.handouts.push(Handout { booking: case.id, kit: item.kit, code, at: @now })
      }
    }
    :quarantine(code) => {
      edit item = next.items[@index_of(code)]
      if not item.is_sealed(@now) { return none }
      item.is_quarantined = true
    }
    :resterilize(code) => {
      edit item = next.items[@index_of(code)]
      if item.is_fit() { return none }
      item.wash_from(@now)
    }
    :book(case) => {
      if case.start <= @now or case.end > closing_minute { return none }
      for minute in case.start..case.end {
        if @cases.any(it => it.room == case.room and it.start <= minute < it.end) { return none }
      }

      next.cases.push(case)
    }
    :cancel(case) => {
      if case.start <= @now { return none }
      next.cases.retain(it => it.id != case.id)
      next.handouts.retain(it => it.booking != case.id)
      for edit item in next.items {
        if item.opened_for == case.id { item.opened_for = none }
      }
    }
    :retime(move, _) => {
      for push in [move] + try @pushes(move) { next.set_times(push) }
    }
  }

  next
}

// Slides each later case along, a minute at a time, until the room is empty for all of it. Returns
// none if the change is refused.
fn Model.pushes(self, move: Move) -> List<Move>? {
  (was, start, end) = (move.was, move.start, move.end)
  is_in_time = if was.start > @now { start > @now } else { start == was.start and end >= @now }
  if was.end <= @now or not is_in_time or (start, end) == (was.start, was.end) { return none }
  if end > closing_minute { return none }

  var pushes = List<Move>(), taken = List.filled_by(24 * 60, minute => start <= minute < end)
  for case in @cases.filter(it => it.room == was.room and it != was).sorted_by(it => it.start) {
    if case.start <= start < case.end { return none }
    var delay = 0
    while taken[case.start + delay..case.end + delay].has(true) {
      delay += 1
      if case.end + delay > closing_minute { return none }
    }

    taken[case.start + delay..case.end + delay].fill(true)
    if delay > 0 {
      pushes.push(Move { was: case, start: case.start + delay, end: case.end + delay })
    }
  }

  pushes
}

fn Model.set_times(edit self, move: Move) {
  case = Booking { ..move.was, start: move.start, end: move.end }
  @cases = @cases.map(it => if it.id == case.id { copy case } else { copy it })
  for edit item in @items {
    if item.opened_for == case.id { item.go_with(case) }
  }

  for edit waiter in @queue {
    if waiter.0.id == case.id { waiter.0 = case }
  }

  @queue.retain(((waiter, _)) => waiter.end > @now)
}

fn holds(kit: Kit, instrument: Instrument) -> Bool {
  kit.contents().any(line => line.instrument == instrument)
}

// What the later cases will lack when they start, if nothing more is done.
fn Model.shortfalls(self) -> List<PlainShortfall> {
  @shortfalls_of(@cases.filter(it => it.start > @now))
}

// What these cases lack now, or will when they start.
fn Model.shortfalls_of(self, cases: [Booking]) -> List<PlainShortfall> {
  night = @at(closing_minute)
  var found = List<PlainShortfall>()
  for case in cases.sorted_by(it => it.start) {
    for kit in case.kits {
      until = night.handout(case, kit)?.at
      if (until else closing_minute) > max(case.start, @now) {
        found.push(PlainShortfall { booking: case.id, kit, until })
      }
    }
  }

  found
}

fn Model.short_cases(self) -> Set<Int> { Set.of(@shortfalls().map(it => it.booking)) }

// The shortfalls that are new, or that last longer than they were known to.
fn beyond(found: [PlainShortfall], known: [PlainShortfall]) -> List<PlainShortfall> {
  found.filter(it => {
    before = known.first_where(other => other.booking == it.booking and other.kit == it.kit)
      else return true
    (it.until else closing_minute) > (before.until else closing_minute)
  })
}

fn as_plain(short: Shortfall) -> PlainShortfall {
  PlainShortfall {
    booking: short.need.booking,
    kit: short.need.kit,
    until: short.arrives_at.map(minute => Int(minute)),
  }
}

fn expect_same_day(today: Day, model: Model) {
  expect today.now == model.now and today.bookings == model.cases
  expect today.trays.size == model.items.size
  for index, tray in today.trays {
    item = model.items[index]
    expect (tray.code, tray.days_left, tray.is_quarantined)
      == (item.code, item.days_left, item.is_quarantined)
    expect (tray.status(today.now) == :sealed) == item.is_sealed(model.now)
    expect tray.ready_at() == if item.is_fit() { some(item.away_until) } else { none }
  }

  expect shortfalls.among(:later, today).map(as_plain) == model.shortfalls()

  night = model.at(closing_minute)
  listings = schedule.listings(today)
  expect listings.map(it => it.booking)
    == model.cases.sorted_by(it => (it.start, it.room.label[..]))
  for listing in listings {
    case = listing.booking
    handouts = case.kits.map(kit => night.handout(case, kit))
    expect listing.supplies.map(it => it.kit) == case.kits
    expect listing.supplies.map(it => (it.handout?.code, it.handout?.at))
      == handouts.map(it => (it?.code, it?.at))
    expect (listing.standing is :short | :waiting | :went_short)
      == handouts.any(it => (it?.at else closing_minute) > case.start)
    expect (listing.standing == :waiting)
      == model.queue.any(((waiter, kit)) => waiter == case and night.handout(case, kit) is not none)
  }
}

// Opens each tray in a copy of the model, and sees what comes of it.
fn expect_same_shortlist(today: Day, model: Model, instrument: Instrument, room: Room) {
  (offers, known) = (shortlist.shortlist(today, instrument, room), model.shortfalls())
  var ranks = List<((Int, Bool, Int, Int), Text)>(), left_out = List<Text>()
  for index, item in model.items {
    if not holds(item.kit, instrument) { continue }
    opened = model.after(:open(item.code, room, instrument)) else {
      left_out.push(item.code)
      continue
    }

    // A case waits on the tray if it would be worse off, were the tray never to come back.
    var lost = copy opened
    lost.items[index].is_quarantined = true
    short = opened.shortfalls()
    (endangered, waiting) =
      (beyond(short, known), beyond(lost.shortfalls(), short).first()?.booking)
    bookings = Set.of(endangered.map(it => it.booking))
    is_awaited = waiting is some(booking) and not bookings.has(booking)
    washing = item.kit.contents().sum(line => line.count)
    ranks.push(((bookings.size, is_awaited, washing, item.days_left), item.code))

    offer = offers.first_where(it => it.tray.code == item.code) else panic("it isn't offered")
    expect (offer.verdict == :free) == short.is_empty()
    expect (offer.verdict == :risky) == (bookings.size > 0)
    expect offer.endangered.map(as_plain) == endangered
    expect offer.awaited_by?.booking == waiting
    expect offer.trip.back_at == opened.items[index].away_until
    expect forecast.forecast(today, offer, room).shortfalls.map(as_plain)
      == short.filter(it => it.kit == item.kit)
  }

  expect offers.map(it => it.tray.code) == ranks.sorted_by(it => it.0).map(it => it.1)
  expect shortlist.left_out(today, instrument).map(it => it.code) == left_out
}

// Makes the change at each mark past `after` in a copy of the model, until one works.
fn Model.start_that_works(self, case: Booking, after: Int) -> Move? {
  covered = @cases.filter(it => not @short_cases().has(it.id))
  for start in first_minute..closing_minute by 5 {
    if start <= after { continue }
    move = Move { was: case, start, end: try Minute.of(start + case.end - case.start) }
    short = (@after(:retime(move, [])) else continue).short_cases()
    if not short.has(case.id) and not covered.any(it => short.has(it.id)) { return move }
  }

  none
}

// The model is slow at this, so only the picked booking's start is compared.
fn expect_same_suggestion(today: Day, model: Model, pick: Int) {
  (suggestions, short) = (suggestion.suggestions(today), model.short_cases())
  expect suggestions.map(it => it.case)
    == model.cases.filter(it => short.has(it.id)).sorted_by(it => it.start)
  if suggestions.get(pick % max(suggestions.size, 1)) is some(suggested) {
    case = suggested.case
    expect suggested.move == model.start_that_works(case, case.start)

    // The sentence rules out no start that works.
    sentence = wording.suggested_start(suggested)
    expect sentence.starts_with("No ") == (suggested.move is none)
    if suggested.move is none and not sentence.contains(" later ") {
      expect model.start_that_works(case, model.now) is none
    }
  }
}

// The sample's times are on the quarter hour, so these fall on them, or a minute to either side.
type Quarters = Int where 0 <= it <= 16
type Nudge = Int where -1 <= it <= 1
type Pick = Int where 0 <= it < 28
type Gap = Int where 0 <= it <= 40
type Shift = Int where -12 <= it <= 12

type Step =
  | wait(Quarters, Nudge)
  | rewind(Quarters)
  | open(Pick, Room)
  | quarantine(Pick)
  | resterilize(Pick)
  | resterilize_unfit(Pick)
  | book(room: Room, starts_in: Gap, lasts: Quarters, nudge: Nudge, sets: [TraySet; 2])
  | cancel(Pick)
  | move(Pick, start_by: Shift, end_by: Shift, nudge: Nudge)
  | end_in(Room, Quarters, Nudge)
  | undo

// The act that a step stands for, if any. It may well be one that's refused.
fn act_for(step: Step, model: Model) -> Act? {
  stock = model.items
  match step {
    :open(pick, asker) => {
      item = stock[pick % stock.size]
      :open(item.code, asker, item.kit.contents()[0].instrument)
    }
    :quarantine(pick) => :quarantine(stock[pick % stock.size].code)
    :resterilize(pick) => :resterilize(stock[pick % stock.size].code)
    :resterilize_unfit(pick) => {
      unfit = model.items.filter(it => not it.is_fit())
      :resterilize((try unfit.get(pick % max(unfit.size, 1))).code)
    }
    :book(room, starts_in, lasts, nudge, sets) => {
      start = try Minute.of((model.now / 15 + starts_in) * 15 + nudge)
      end = try Minute.of(start + 15 + lasts * 15)
      id = (model.cases.map(it => it.id).max() else 0) + 1
      kits = Set.of(sets).map(set => Kit.set(set))
      :book(Booking { id, room, title: "Added", start, end, kits })
    }
    :cancel(pick) => :cancel(try model.cases.get(pick % max(model.cases.size, 1)))
    :move(pick, start_by, end_by, nudge) => {
      case = try model.cases.get(pick % max(model.cases.size, 1))
      start = case.start + start_by * 15 + nudge
      retiming(model, case, start, case.end + start_by * 15 + end_by / 2 * 15)
    }
    :end_in(room, quarters, nudge) => {
      case = try model.patient_in(room)
      retiming(model, case, case.start, max(case.start, model.now) + quarters * 15 + nudge)
    }
    :wait(..) | :rewind(_) | :undo => none
  }
}

fn retiming(model: Model, was: Booking, start: Int, end: Int) -> Act? {
  if end <= start { return none }
  move = Move { was, start: try Minute.of(start), end: try Minute.of(end) }
  :retime(move, model.pushes(move) else [])
}

// Makes the change in a copy of the model, and sees that what comes of it is what the page tells.
fn expect_same_change(today: Day, model: Model, move: Move) {
  next = model.after(:retime(move, [])) else {
    expect impact.of(today, move) fails _
    return
  }

  told = impact.of(today, move)
  expect told.pushes == model.pushes(move)
  expect told.returns.map(it => (it.code, it.was, it.back_at))
    == next.items
      .map(it => (it.code, model.items[model.index_of(it.code)].away_until, it.away_until))
      .filter(it => it.1 != it.2)

  unfinished = next.cases.filter(it => it.end > next.now or it.id == move.was.id)
  expect told.shortfalls.map(as_plain).sorted_by(it => it.booking)
    == next.shortfalls_of(unfinished).sorted_by(it => it.booking)

  (was_short, is_short) = (model.short_cases(), next.short_cases())
  expect told.relieved
    == next.cases
      .filter(it => was_short.has(it.id) and not is_short.has(it.id))
      .sorted_by(it => it.start)
}

test "any day's work comes out as it does in a plain model" (
  begins: Quarters,
  steps: [(Step, Instrument, Room); 16],
) {
  set_time_limit(120s)
  var log = Journal { now: first_minute + begins * 15, entries: [] }, now = Int(log.now)

  // The model as it was in the morning, and just after each act that hasn't been undone.
  var history: List<Model> = [model_of(sample.morning())]
  for (step, instrument, room) in steps {
    latest = copy history[history.size - 1]
    match step {
      :wait(quarters, nudge) => now = (now / 15 + quarters) * 15 + nudge
      :rewind(quarters) => now -= quarters * 15
      :undo if history.size > 1 and latest.now != now => { expect log.undo() fails TooLate { .. } }
      :undo => {
        log.undo()
        history.truncate(max(history.size - 1, 1))
      }
      else => {}
    }

    if step is :wait(..) | :rewind(_) {
      log.set_clock(now)
      now = min(max(now, latest.now), last_minute)
    }

    if act_for(step, latest.at(now)) is some(act) {
      if act is :retime(move, _) { expect_same_change(log.today(), latest.at(now), move) }
      if latest.at(now).after(act) is some(next) {
        log.record(act)
        history.push(next)
      } else {
        expect log.record(act) fails _
      }
    }

    expect journal.read(json.encode(log)) == log
    (today, model) = (log.today(), history[history.size - 1].at(now))
    expect_same_day(today, model)
    expect_same_shortlist(today, model, instrument, room)
  }
}

// A new case can have a canceled one's id, and can be the same in every other way too.
test "any tray that's opened ahead of any case, which is then canceled and booked again" {
  case = sample.morning().bookings[each(0..sample.morning().bookings.size)]
  for tray in sample.morning().trays {
    if not case.kits.has(tray.kit) { continue }
    var today = sample.morning().at(case.start - 10)
    var model = model_of(sample.morning()).at(case.start - 10)
    instrument = tray.kit.contents()[0].instrument
    for act in [Act.open(tray.code, case.room, instrument), :cancel(case), :book(case)] {
      model = model.after(act) else break
      acts.apply(edit today, act)
      expect_same_day(today, model)
      expect_same_shortlist(today, model, instrument, case.room)
    }
  }
}

// Both of these sets hold a Halsted clamp.
const scarce: List<Kit> = [:set(:suture), :set(:minor)]

type Scarce = Int where 0 <= it <= 2
type Pause = Int where 0 <= it <= 4

// Five trays, one of them in quarantine, and eight short cases that take one set or both.
fn crowded_day(cases: [(Quarters, Quarters, Scarce)]) -> Day {
  place = Place { rack: :a, shelf: 1 }
  stock = List.filled_by(5, i => {
    Tray { code: "T{i}", kit: scarce[i % 2], place, days_left: 9, is_quarantined: i == 4 }
  })

  var bookings = List<Booking>(), free_from = [first_minute; 4]
  for id, (gap, lasts, sets) in cases {
    start = free_from[id % 4] + 15 + gap / 2 * 15
    end = start + 15 + lasts * 15
    kits = if sets == 2 { copy scarce } else { [scarce[sets]] }
    bookings.push(Booking { id, room: Room.all[id % 4], title: "", start, end, kits })
    free_from[id % 4] = end
  }

  Day { now: first_minute, trays: stock, bookings }
}

// The sample has trays to spare, so its cases seldom wait, and hardly ever for the same kit.
test "a day with too few trays comes out as it does in a plain model" (
  cases: [(Quarters, Quarters, Scarce); 8],
  steps: [(Pause, Step, Room); 10],
) {
  set_time_limit(120s)
  var today = crowded_day(cases)
  var model = model_of(today)
  for (quarters, step, room) in steps {
    (today, model) = (today.at(today.now + quarters * 15), model.at(model.now + quarters * 15))
    if act_for(step, model) is some(:retime(move, _)) { expect_same_change(today, model, move) }
    if act_for(step, model) is some(act) and model.after(act) is some(next) {
      acts.apply(edit today, act)
      model = next
    }

    expect_same_day(today, model)
    expect_same_shortlist(today, model, :mosquito, room)
  }
}

test "a day with too few trays gets the starts that a plain model suggests" (
  cases: [(Quarters, Quarters, Scarce); 8],
  steps: [(Pause, Step); 3],
  pick: Pick,
) {
  set_time_limit(120s)
  var today = crowded_day(cases)
  var model = model_of(today)
  for (quarters, step) in steps {
    (today, model) = (today.at(today.now + quarters * 15), model.at(model.now + quarters * 15))
    if act_for(step, model) is some(act) and model.after(act) is some(next) {
      acts.apply(edit today, act)
      model = next
    }
  }

  expect_same_suggestion(today, model, pick)
}
