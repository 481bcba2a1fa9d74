// The rescue that the page proposes for stranded fans, and then the pickups as they happen.
import ../console
import ../playback
import ../proposal { Offer }
import ../rules/outcome { Outcome }
import ../rules/rehearsal { most_relief_buses }
import ../rules/rescue { Choice, Options, Plan, Rescue }
import ../rules/rides { Ride }
import ../rules/route
import ../rules/trip { relief_call_out_minutes }
import ../words

pub view RescuePanel() {
  live coming = rides.coming(console.night, console.now)

  if proposal.fans_without_seats > 0 {
    <section class="panel stack urgent" aria-label="Rescue">
      <h2 class="trouble">
        {proposal.fans_without_seats.with_noun("fan needs a seat", "fans need seats")}
      </h2>
      if proposal.offer is some(offer) and proposal.options is some(options) {
        <Proposal offer={offer} options={options}/>
      } else {
        <button class="primary" on.click={playback.pause()}>"Pause and find seats"</button>
      }
    </section>
  } else if not @coming.is_empty() {
    <section class="panel stack" aria-label="Rescue">
      <h2 class="pickup">"Help is on the way"</h2>
      <Rides all={@coming}/>
    </section>
  }
}

view Proposal(offer: Offer, options: Options) {
  <p class="method">{method(offer.rescue, options, proposal.choice)}</p>
  <p
    class="result"
    class.safe={offer.outcome.fans_late == 0}
    class.tight={offer.outcome.fans_late > 0}
  >
    {consequence(offer.outcome)}
  </p>
  if options.seats_first is not none {
    <Alternative choice={:seats_first} label="Use spare seats first"/>
  }
  <Alternative
    choice={:only_relief}
    label="Use only relief buses"
    disabled={options.only_relief is none}
  />
  if options.only_relief is none {
    <small class="muted">
      "That would take the night over its {most_relief_buses} relief buses."
    </small>
  }
  <button class="primary" on.click={proposal.accept()}>"Send this rescue"</button>
  <Rides all={offer.rides}/>
}

view Alternative(choice: Choice, label: Str, disabled: Bool = false) {
  <label>
    <input
      type="checkbox"
      checked={proposal.choice == choice}
      disabled={disabled}
      on.change={proposal.choose(if checked { choice } else { :proposed })}
    />
    {label}
  </label>
}

fn method(chosen: Rescue, options: Options, choice: Choice) -> Text {
  if chosen.relief.is_empty() { return "The buses behind have room for every family, whole." }

  towns = words.list(Set.of(chosen.relief).map(route.name))
  hired = chosen.relief.size.with_noun("relief bus", "relief buses")
  call_out = "{hired} can leave {towns} in {relief_call_out_minutes} min."
  match (choice, options.seats_first) {
    (:only_relief, _) => call_out
    (:proposed, some(without)) => "{call_out} {reason_to_hire(options.proposed, without)}"
    else => "No room was found behind for every family. {call_out}"
  }
}

fn reason_to_hire(proposed: Plan, without: Plan) -> Text {
  extra = proposed.hires() - without.hires()
  (they, are, them) = if extra == 1 { ("It", "is", "it") } else { ("They", "are", "them") }
  which = if without.hires() == 0 { "{they}" } else { "{extra} of them" }
  late = without.fans_late.with_noun("fan", "fans")
  "{which} {are} hired to keep fans on time: {late} would be late without {them}."
}

fn consequence(outcome: Outcome) -> Text {
  last = console.time(outcome.last_arrival else return "")
  if outcome.fans_late == 0 {
    return "Everyone makes the escort. The last bus is in at {last}."
  }

  late = words.list(outcome.late_buses.map(bus => words.bus(bus)))
  "{late} would miss the escort, with {outcome.fans_late.with_noun("fan", "fans")}. The last bus is in at {last}."
}

view Rides(all: List<Ride>) {
  <ul>
    for ride in all key (ride.bus, ride.point) {
      families = ride.families.map(id => words.family_and_size_unless_alone(console.bookings[id]))
      <li>
        <p class="ride">
          <strong>{words.marked_bus(ride.bus)}</strong>
          " takes {ride.fans} at {words.point(ride.point)}, by {console.time(ride.aboard_by)}"
        </p>
        <p class="families">{families.join(", ")}</p>
      </li>
    }
  </ul>
}
