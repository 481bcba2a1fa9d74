// What the organizer has done tonight. Pressing an event winds the clock to it.
import ../console
import ../playback
import ../rules/rehearsal { Change, hold_minutes }
import ../rules/route
import ../words

pub view EventLog() {
  <section class="panel" aria-label="Log">
    <header>
      <h2>"Your night"</h2>
      <button class="ghost small" disabled={console.events.is_empty()} on.click={start_over()}>
        "Start over"
      </button>
    </header>
    if console.events.is_empty() {
      <p class="muted">
        "Nothing is planned yet, so each driver goes on until a rest is due. "
        "Press Play to see what comes of that, or stagger the rests first."
      </p>
    }
    <ol>
      for i, entry in console.events key i {
        <li class.ahead={entry.minute > console.now}>
          <button class="plain entry" on.click={playback.jump_to(entry.minute)}>
            <strong>{console.time(entry.minute)}</strong> " {describe(entry.change)}"
          </button>
        </li>
      }
    </ol>
  </section>
}

fn start_over() {
  playback.pause()
  console.start_over()
}

fn describe(change: Change) -> Text {
  match change {
    :break_down(bus) => "{words.bus(bus)} broke down"
    :hold(bus) => "{words.bus(bus)} held {hold_minutes} min"
    :add_rest(bus, stop) => "{words.bus(bus)} to rest at {route.name(stop)}"
    :drop_rest(bus, stop) => "{words.bus(bus)} to pass {route.name(stop)}"
    :stagger(orders) => "New plans for {orders.size.with_noun("bus", "buses")}"
    :rescue(rescue) => "Rescue sent for {rescue.transfers.size.with_noun("family", "families")}"
  }
}
