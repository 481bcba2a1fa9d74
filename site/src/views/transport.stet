// The clock, and the controls that run it.
import icons { Icon }
import ../console
import ../playback { Pace }

pub view Transport() {
  <div class="transport">
    <button class="play" on.click={playback.toggle()}>
      if playback.is_playing {
        <Icon name={icons.pause}/> "Pause"
      } else {
        <Icon name={icons.play}/> "Play"
      }
    </button>
    <span class="clock">{console.time(console.now)}</span>
    <input
      type="range"
      aria-label="Time"
      aria-valuetext={console.time(console.now)}
      min="0"
      max={console.end}
      value={console.now}
      on.input={playback.jump_to(value)}
    />
    <div class="segmented" role="group" aria-label="Pace">
      for pace in Pace.all {
        <button aria-pressed={pace == playback.pace} on.click={playback.set_pace(pace)}>
          {pace.label}
        </button>
      }
    </div>
  </div>
}
