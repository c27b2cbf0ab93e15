// The parts of a chart that has the hours of the day along it, and a lane for each tray or room.
import ../clock { closing_time, shift_start }

// How far along the chart a time is, in percent.
pub fn percent(minute: Int) -> F64 {
  F64(minute.clamp(shift_start, closing_time) - shift_start) * 100.0
    / F64(closing_time - shift_start)
}

pub view Timeline(now: Int, children: view()) {
  <div class="timeline">
    <div class="hours" aria-hidden="true">
      for minute in shift_start..closing_time by 120 {
        <span style.left="{percent(minute)}%">{clock.time(minute)}</span>
      }
    </div>
    children()
    <div class="over" aria-hidden="true">
      <div class="past" style.width="{percent(now)}%"></div>
    </div>
  </div>
}

pub view Lane(label: Str, children: view(), is_marked: Bool = false) {
  <div class="lane" role="group" aria-label={label} class.marked={is_marked}>
    <span class="label">{label}</span>
    <div class="track">children()</div>
  </div>
}

pub view Bar(from: Int, to: Int, children: view(), ...div) {
  <div class="bar" style.left="{percent(from)}%" style.width="{percent(to) - percent(from)}%" ...>
    children()
  </div>
}
