// The name of the instrument that's been found, where nicknames are added and removed.
import icons { Icon }
import ../glossary
import ../instruments { Instrument }
import ../nicknames { Nickname }
import ./catalog

pub view Nameplate(instrument: Instrument) {
  var is_adding = false
  var news = ""

  fn close() {
    @is_adding = false
    Window.focus("add-nickname")
  }

  fn remove(text: Str) {
    glossary.remove(Nickname { instrument, text })
    @news = "Removed “{text}”."
    Window.focus("add-nickname")
  }

  <hgroup>
    <h2 id="answer" tabindex="-1">{instrument.title}</h2>
    <p>{catalog.details(instrument)}</p>
  </hgroup>
  <div class="buttons">
    <button
      id="add-nickname"
      class="small"
      aria-expanded={@is_adding}
      on.click={@is_adding = not @is_adding}
    >
      <Icon name={icons.plus}/>"Add a nickname"
    </button>
    for text in nicknames.given_to(instrument, glossary.own) {
      <button class="small ghost" on.click={remove(text)}>
        <Icon name={icons.x}/><span>"Remove “{text}”"</span>
      </button>
    }
  </div>
  if @is_adding {
    <NewNickname
      instrument={instrument}
      on.add={
        @news = "Added “{value}”."
        close()
      }
      on.close={close()}
    />
  }
  <span class="sr-only" role="status">{@news}</span>
}

view NewNickname(instrument: Instrument, on.add: Text, on.close) {
  var typed = ""
  var problem: Text? = none

  fn submit() {
    glossary.add(instrument, copy @typed) catch refusal {
      @problem = nicknames.explain(refusal)
      return
    }

    on.add(@typed.trim())
  }

  <form
    class="new-nickname"
    on.submit={submit()}
    on.input={@problem = none}
    on.keydown.escape={on.close()}
  >
    <label>
      "Nickname"
      <input
        autofocus
        autocomplete="off"
        autocapitalize="none"
        spellcheck="false"
        aria-invalid={@problem is not none}
        value={edit @typed}
      />
    </label>
    <button class="primary">"Add"</button>
    <button type="button" on.click={on.close()}>"Close"</button>
    if @problem is some(message) { <p class="alert danger" role="alert">{message}</p> }
  </form>
}
