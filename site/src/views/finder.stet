// The search box, and whatever answers it.
import icons { Icon }
import widgets/combobox
import ../day { Room }
import ../glossary
import ../instruments { Instrument }
import ../request
import ../search
import ../session
import ../wording
import ./catalog { Catalog, Choice }
import ./drawing { Drawing }
import ./nameplate { Nameplate }
import ./receipt { Receipt }
import ./sources { Sources }

const examples: List<Text> = ["Kocher", "snap", "right angle", "wheaty", "18 cm"]

pub view Finder() {
  <div class="finder">
    <SearchForm/>
    match request.stage {
      :browsing => <Catalog on.pick={pick(value)}/>
      :unknown(typed) => {
        <p class="alert" role="status">
          "Nothing in stock goes by “{typed}”. Try fewer words, or pick it by sight."
        </p>
        <Catalog on.pick={pick(value)}/>
      }
      :choosing(typed, options, reason) => {
        <Choice typed={typed} options={options} reason={reason} on.pick={pick(value)}/>
      }
      :found(instrument, asked) => {
        <Wanted instrument={instrument} asked={asked}/>
        if request.receipt is some(entry) {
          <Receipt entry={entry} on.done={clear()}/>
        } else {
          <Sources key={instrument} instrument={instrument}/>
        }
      }
    }
  </div>
}

// The button that was pressed is about to go, so the focus moves to the answer.
fn pick(instrument: Instrument) {
  request.pick(instrument)
  Window.focus("answer")
}

fn ask(text: Str) {
  request.ask(text)
  if request.stage is :choosing(..) | :found(..) { Window.focus("answer") }
}

view SearchForm() {
  live suggestions = search.candidates(request.typed, glossary.own)

  <form class="ask" role="search" on.submit={ask(copy request.typed)}>
    <div class="query">
      <label for="query">"What does the room need?"</label>
      <div class="box">
        <Icon name={icons.search}/>
        // No suggestion is active until an arrow is pressed, so Enter never picks one by itself.
        <combobox.Combobox
          id="query"
          placeholder="Name, nickname or size"
          text={request.typed}
          options={@suggestions}
          mode={:suggest}
          on.input={request.retype(value)}
          on.pick={pick(value)}
        >
          view row(instrument) { <Suggestion instrument={instrument}/> }
        </combobox.Combobox>
        if not request.typed.is_empty() {
          <button type="button" class="ghost icon" aria-label="Clear the search" on.click={clear()}>
            <Icon name={icons.x}/>
          </button>
        }
        <button class="primary">"Find"</button>
      </div>
      <p class="examples">
        "Try"
        for example in examples {
          <button type="button" class="small" on.click={ask(example)}>{example}</button>
        }
      </p>
    </div>
    <RoomPicker/>
  </form>
}

view RoomPicker() {
  <div class="asker">
    <span id="asker">"Which room is asking?"</span>
    <div class="segmented" role="group" aria-labelledby="asker">
      for room in Room.all {
        <button
          type="button"
          aria-pressed={room == request.room}
          on.click={request.choose_room(room)}
        >
          {room.label}
        </button>
      }
    </div>
    <p>{wording.hold(session.today, request.room)}</p>
  </div>
}

fn clear() {
  request.retype("")
  Window.focus("query")
}

view Suggestion(instrument: Instrument) {
  <span class="suggestion">
    <span class="drape"><Drawing instrument={instrument}/></span>
    <span><strong>{instrument.title}</strong><small>{catalog.details(instrument)}</small></span>
  </span>
}

view Wanted(instrument: Instrument, asked: Text?) {
  <header class="wanted">
    <span class="drape"><Drawing instrument={instrument}/></span>
    <Nameplate key={instrument} instrument={instrument}/>
    if asked is some(typed) {
      <button class="ghost" on.click={ask(typed)}>
        <Icon name={icons.arrow_left}/>"Choose again"
      </button>
    }
    if request.receipt is none {
      <p class="order">
        "Trays that no booking relies on come first, with the least washing at the top. "
        "Pick one to see what opening it would do."
      </p>
    }
  </header>
}
