// The rescue that the page proposes for stranded fans, and then the pickups as they happen.
import ../console
import ../playback
import ../rules/club
import ../rules/outcome { Outcome }
import ../rules/rehearsal { Night }
import ../rules/rescue { Rescue }
import ../rules/rides
import ../rules/route
import ../rules/trip { relief_call_out_minutes }
import ../words

pub view RescuePanel() {
  live families = console.trip.manifest.families
  live stranded = @families.filter(family => console.trip.needs_seats(family))
  live fans = @stranded.sum(family => Int(family.size))

  if @fans > 0 {
    <section class="panel stack urgent" aria-label="Rescue">
      <h2 class="trouble">"{@fans.with_noun("fan needs a seat", "fans need seats")}"</h2>
      // A proposal is out of date a minute later, so there's none while the clock runs.
      if playback.is_playing {
        <button class="primary" on.click={playback.pause()}>"Pause and find seats"</button>
      } else {
        <Proposal/>
      }
    </section>
  } else if @families.any(family => family.pickup is not none) {
    <section class="panel stack" aria-label="Rescue">
      <h2 class="pickup">"Help is on the way"</h2>
      <Rides night={console.night}/>
    </section>
  }
}

view Proposal() {
  var only_relief = false
  live proposed = rescue.propose(console.trip, console.now, console.escort, @only_relief)
  live night = console.preview(:rescue(@proposed))
  live outcome = Outcome(@night, console.escort)

  <p class="method">{method(@proposed, @only_relief)}</p>
  <p class="result" class.safe={@outcome.fans_late == 0} class.tight={@outcome.fans_late > 0}>
    {consequence(@outcome)}
  </p>
  <button class="primary" on.click={console.make(:rescue(@proposed))}>"Send this rescue"</button>
  <Rides night={@night}/>
  <label><input type="checkbox" checked={edit @only_relief}/> "Use only relief buses"</label>
}

fn method(proposed: Rescue, only_relief: Bool) -> Text {
  if proposed.relief.is_empty() { return "The buses behind have room for every family, whole." }

  towns = words.list(proposed.relief.map(route.name))
  hired = proposed.relief.size.with_noun("relief bus", "relief buses")
  reason = if only_relief { "" } else { "No room was found behind for every family. " }
  "{reason}{hired} can leave {towns} in {relief_call_out_minutes} min."
}

fn consequence(outcome: Outcome) -> Text {
  last = console.time(outcome.last_arrival else return "")
  if outcome.fans_late == 0 {
    return "Everyone makes the escort. The last bus is in at {last}."
  }

  late = words.list(outcome.late_buses.map(bus => words.bus(bus)))
  "{late} would miss the escort, with {outcome.fans_late.with_noun("fan", "fans")}. The last bus is in at {last}."
}

view Rides(night: Night) {
  <ul>
    for ride in rides.coming(night, console.now) key (ride.bus, ride.point) {
      <li>
        <p class="ride">
          <strong>
            {words.bus(ride.bus)} if ride.bus >= club.bus_count { " (relief)" }
          </strong>
          " takes {ride.fans} at {words.point(ride.point)}, by {console.time(ride.aboard_by)}"
        </p>
        <p class="families">{ride.families.map(family_label).join(", ")}</p>
      </li>
    }
  </ul>
}

fn family_label(id: Size) -> Text {
  booking = console.bookings[id]
  if booking.members.size == 1 {
    booking.name()
  } else {
    "{booking.name()} ({booking.members.size})"
  }
}
