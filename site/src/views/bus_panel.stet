// The selected bus: where it is, who is on it, its driver's hours, and what can be done to it.
import icons { Icon }
import ../console
import ../playback
import ../rules/bus { Bus }
import ../rules/club
import ../rules/driver { max_wheel_minutes }
import ../rules/rehearsal { hold_minutes }
import ../rules/route
import ../words
import ./seats { Seats }

pub view BusPanel(id: Size) {
  bus = console.trip.buses.get(id) else return
  is_on_the_road = not bus.is_broken and bus.stop != route.meeting_point

  <section class="panel stack" aria-label="Selected bus">
    <div>
      <h2>
        {words.bus(id)}
        <small class="muted">
          if club.is_relief(id) { "relief, " }
          "{bus.speed} km/h"
        </small>
      </h2>
      <p class="whereabouts" class.trouble={bus.activity() is :broken | :overflowing}>
        {words.status(bus)}
      </p>
    </div>
    <Seats bus={id}/>
    if not bus.is_broken { <Hours bus={bus}/> }
    <div class="row">
      <button class="danger" disabled={not is_on_the_road} on.click={break_down(id)}>
        <Icon name={icons.wrench}/> "Break it down"
      </button>
      <button disabled={not is_on_the_road} on.click={console.make(:hold(id))}>
        <Icon name={icons.timer}/> "Hold it {hold_minutes} min"
      </button>
    </div>
  </section>
}

view Hours(bus: Bus) {
  live at_wheel = bus.driver.at_wheel

  <div>
    <p class="hours">
      "Driven since a rest: {words.span(@at_wheel)} of {words.span(max_wheel_minutes)}"
    </p>
    <div class="gauge" class.due={@at_wheel > max_wheel_minutes - 45}>
      <div style.width="{@at_wheel * 100 / max_wheel_minutes}%"></div>
    </div>
  </div>
}

// The clock stops, or the buses behind would go by while she reads the rescue.
fn break_down(id: Size) {
  playback.pause()
  console.make(:break_down(id))
}
