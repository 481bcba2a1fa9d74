// Runs the clock.
import ./console

pub table Pace | label: Str | minutes_a_second: Int {
  slow         | "Slow"     | 4
  steady       | "Steady"   | 12
  fast         | "Fast"     | 40
}

pub var is_playing = false
pub var pace = Pace.steady

pub fn set_pace(chosen: Pace) { @pace = chosen }

pub fn pause() { @is_playing = false }

pub fn jump_to(minute: Int) {
  pause()
  console.wind_to(minute)
}

pub fn toggle() {
  if not @is_playing and console.now >= console.end { console.wind_to(0) }
  @is_playing = not @is_playing
}

task run_clock {
  run while @is_playing

  var last_frame = await Window.next_frame(), owed = 0.0
  while console.now < console.end {
    frame = await Window.next_frame()

    // A hidden tab gets no frames, so a long gap counts as a short one.
    owed += min(frame - last_frame, 250.0) / 1000.0 * F64(@pace.minutes_a_second)
    last_frame = frame
    minutes = owed.floor().to_int_clamped(0, 60)
    owed -= F64(minutes)
    console.wind_to(console.now + minutes)
  }

  @is_playing = false
}
