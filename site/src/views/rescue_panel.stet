// The rescue that the page proposes for stranded fans, and then the pickups as they happen.
import ../console
import ../playback
import ../proposal { Offer }
import ../rules/club
import ../rules/outcome { Outcome }
import ../rules/rescue { Rescue }
import ../rules/rides { Ride }
import ../rules/route
import ../rules/trip { relief_call_out_minutes }
import ../words

pub view RescuePanel() {
  live coming = rides.coming(console.night, console.now)

  if proposal.fans_without_seats > 0 {
    <section class="panel stack urgent" aria-label="Rescue">
      <h2 class="trouble">
        {proposal.fans_without_seats.with_noun("fan needs a seat", "fans need seats")}
      </h2>
      match proposal.offer {
        some(offer) => <Proposal offer={offer}/>
        none => <button class="primary" on.click={playback.pause()}>"Pause and find seats"</button>
      }
    </section>
  } else if not @coming.is_empty() {
    <section class="panel stack" aria-label="Rescue">
      <h2 class="pickup">"Help is on the way"</h2>
      <Rides all={@coming}/>
    </section>
  }
}

view Proposal(offer: Offer) {
  <p class="method">{method(offer.rescue, proposal.only_relief)}</p>
  <p
    class="result"
    class.safe={offer.outcome.fans_late == 0}
    class.tight={offer.outcome.fans_late > 0}
  >
    {consequence(offer.outcome)}
  </p>
  <label>
    <input
      type="checkbox"
      checked={proposal.only_relief}
      on.change={proposal.use_only_relief(checked)}
    />
    "Use only relief buses"
  </label>
  <button class="primary" on.click={proposal.accept()}>"Send this rescue"</button>
  <Rides all={offer.rides}/>
}

fn method(proposed: Rescue, only_relief: Bool) -> Text {
  if proposed.relief.is_empty() { return "The buses behind have room for every family, whole." }

  towns = words.list(Set.of(proposed.relief).map(route.name))
  hired = proposed.relief.size.with_noun("relief bus", "relief buses")
  reason = if only_relief { "" } else { "No room was found behind for every family. " }
  "{reason}{hired} can leave {towns} in {relief_call_out_minutes} min."
}

fn consequence(outcome: Outcome) -> Text {
  last = console.time(outcome.last_arrival else return "")
  if outcome.fans_late == 0 {
    return "Everyone makes the escort. The last bus is in at {last}."
  }

  late = words.list(outcome.late_buses.map(bus => words.bus(bus)))
  "{late} would miss the escort, with {outcome.fans_late.with_noun("fan", "fans")}. The last bus is in at {last}."
}

view Rides(all: List<Ride>) {
  <ul>
    for ride in all key (ride.bus, ride.point) {
      <li>
        <p class="ride">
          <strong>
            {words.bus(ride.bus)} if ride.bus >= club.bus_count { " (relief)" }
          </strong>
          " takes {ride.fans} at {words.point(ride.point)}, by {console.time(ride.aboard_by)}"
        </p>
        <p class="families">{ride.families.map(family_label).join(", ")}</p>
      </li>
    }
  </ul>
}

fn family_label(id: Size) -> Text {
  booking = console.bookings[id]
  if booking.members.size == 1 {
    booking.name()
  } else {
    "{booking.name()} ({booking.members.size})"
  }
}
