// The rescue that the page proposes for stranded fans, and then the pickups as they happen.
import ../console
import ../playback
import ../proposal { Offer }
import ../rules/club
import ../rules/outcome { Outcome }
import ../rules/rehearsal { most_relief_buses }
import ../rules/rescue { Options, Rescue }
import ../rules/rides { Ride }
import ../rules/route
import ../rules/trip { relief_call_out_minutes }
import ../words

pub view RescuePanel() {
  live coming = rides.coming(console.night, console.now)

  if proposal.fans_without_seats > 0 {
    <section class="panel stack urgent" aria-label="Rescue">
      <h2 class="trouble">
        {proposal.fans_without_seats.with_noun("fan needs a seat", "fans need seats")}
      </h2>
      if proposal.offer is some(offer) and proposal.options is some(options) {
        <Proposal offer={offer} options={options}/>
      } else {
        <button class="primary" on.click={playback.pause()}>"Pause and find seats"</button>
      }
    </section>
  } else if not @coming.is_empty() {
    <section class="panel stack" aria-label="Rescue">
      <h2 class="pickup">"Help is on the way"</h2>
      <Rides all={@coming}/>
    </section>
  }
}

view Proposal(offer: Offer, options: Options) {
  <p class="method">{method(offer.rescue, options, proposal.only_relief)}</p>
  <p
    class="result"
    class.safe={offer.outcome.fans_late == 0}
    class.tight={offer.outcome.fans_late > 0}
  >
    {consequence(offer.outcome)}
  </p>
  <label>
    <input
      type="checkbox"
      checked={proposal.only_relief}
      disabled={options.only_relief is none}
      on.change={proposal.use_only_relief(checked)}
    />
    "Use only relief buses"
  </label>
  if options.only_relief is none {
    <small class="muted limit">
      "That would take the night over its {most_relief_buses} relief buses."
    </small>
  }
  <button class="primary" on.click={proposal.accept()}>"Send this rescue"</button>
  <Rides all={offer.rides}/>
}

fn method(chosen: Rescue, options: Options, only_relief: Bool) -> Text {
  if chosen.relief.is_empty() { return "The buses behind have room for every family, whole." }

  towns = words.list(Set.of(chosen.relief).map(route.name))
  hired = chosen.relief.size.with_noun("relief bus", "relief buses")
  call_out = "{hired} can leave {towns} in {relief_call_out_minutes} min."
  if only_relief { return call_out }

  without = options.seats_first else return "No room was found behind for every family. {call_out}"
  extra = chosen.relief.size - without.hires()
  which = if without.hires() > 0 { "{extra} of them" } else if extra == 1 { "It" } else { "They" }
  (verb, them) = if extra == 1 { ("is", "it") } else { ("are", "them") }
  late = without.fans_late.with_noun("fan", "fans")
  "{call_out} {which} {verb} hired to keep fans on time: {late} would be late without {them}."
}

fn consequence(outcome: Outcome) -> Text {
  last = console.time(outcome.last_arrival else return "")
  if outcome.fans_late == 0 {
    return "Everyone makes the escort. The last bus is in at {last}."
  }

  late = words.list(outcome.late_buses.map(bus => words.bus(bus)))
  "{late} would miss the escort, with {outcome.fans_late.with_noun("fan", "fans")}. The last bus is in at {last}."
}

view Rides(all: List<Ride>) {
  <ul>
    for ride in all key (ride.bus, ride.point) {
      <li>
        <p class="ride">
          <strong>
            {words.bus(ride.bus)} if ride.bus >= club.bus_count { " (relief)" }
          </strong>
          " takes {ride.fans} at {words.point(ride.point)}, by {console.time(ride.aboard_by)}"
        </p>
        <p class="families">{ride.families.map(family_label).join(", ")}</p>
      </li>
    }
  </ul>
}

fn family_label(id: Size) -> Text {
  booking = console.bookings[id]
  if booking.members.size == 1 {
    booking.name()
  } else {
    "{booking.name()} ({booking.members.size})"
  }
}
