// The made-up day's clock, which only moves when it's asked to.
import icons { Icon }
import ../clock { shift_end, shift_start, time }
import ../session

const step = 15

pub view ClockDial() {
  (now, earliest) = (session.log.now, session.log.earliest_time())

  <div class="dial dark">
    <strong role="timer">{time(now)}</strong>
    <button
      class="ghost icon"
      aria-label="Back {step} minutes"
      disabled={now <= earliest}
      on.click={session.set_clock(session.log.now - step)}
    >
      <Icon name={icons.minus}/>
    </button>
    <input
      type="range"
      aria-label="Time of day"
      aria-valuetext={time(now)}
      min={shift_start}
      max={shift_end}
      step="5"
      value={Int(now)}
      on.input={session.set_clock(value)}
    />
    <button
      class="ghost icon"
      aria-label="Forward {step} minutes"
      disabled={now >= shift_end}
      on.click={session.set_clock(session.log.now + step)}
    >
      <Icon name={icons.plus}/>
    </button>
    <small>
      if session.log.entries.is_empty() {
        "Drag through a made-up day"
      } else {
        "No earlier than {time(earliest)}, the last log entry"
      }
    </small>
  </div>
}
