// A rehearsal is a setup and what the organizer did, and when. Nothing else is kept: every minute
// of the night is played out from those, so she can wind back to any of them.
import json { Json }
import ./club { Setup }
import ./forecast { Journey }
import ./hours { are_rests_taken, keep_their_clocks }
import ./manifest { has_same_people }
import ./rescue { Rescue }
import ./route { Stop }
import ./stagger { Orders }
import ./trip { Trip, moves_only_the_stranded, takes_no_time }

pub const hold_minutes = 15

// Every minute up to the last event is played, so a saved event can't be just any distance away.
pub const last_event_minute = 3 * 24 * 60
pub type EventMinute = Int where 0 <= it <= last_event_minute

pub type Change =
  | break_down(bus: Size)
  | hold(bus: Size)
  | add_rest(bus: Size, stop: Stop)
  | drop_rest(bus: Size, stop: Stop)
  | stagger(List<Orders>)
  | rescue(Rescue)

pub Change is Json

pub data Event { minute: EventMinute, change: Change }
pub Event is Json

pub data Rehearsal { setup: Setup = Setup {}, events: List<Event> = [] }
pub Rehearsal is Json

// Later events answered a night that now goes differently, so they're dropped.
pub fn Rehearsal.add(edit self, event: Event) {
  @events.retain(earlier => earlier.minute <= event.minute)
  @events.push(event)
}

// A rescue names families, so the events can't outlast a change in who is coming.
pub fn Rehearsal.set_up(edit self, setup: Setup) {
  if setup.fans_per_bus != @setup.fans_per_bus { @events.clear() }
  @setup = setup
}

// A change to a bus that isn't under way does nothing.
pub fn apply(edit trip: Trip, change: Change) {
  claim takes_no_time(old trip, trip)

  match change {
    :break_down(bus) if trip.is_under_way(bus) => trip.break_down(bus)
    :hold(bus) if trip.is_under_way(bus) => trip.hold(bus, hold_minutes)
    :add_rest(bus, stop) if trip.is_under_way(bus) => {
      trip.choose_rests(bus, trip.buses[bus].chosen_rests + [stop])
    }
    :drop_rest(bus, stop) if trip.is_under_way(bus) => {
      trip.choose_rests(bus, trip.buses[bus].chosen_rests.filter(other => other != stop))
    }
    :stagger(all_orders) => for orders in all_orders { give(edit trip, orders) }
    :rescue(rescue) => rescue.carry_out(edit trip)
    else => {}
  }
}

fn apply_due(edit trip: Trip, events: [Event], minute: Int) {
  claim takes_no_time(old trip, trip)

  for event in events {
    invariant takes_no_time(old trip, trip)

    if event.minute == minute { apply(edit trip, event.change) }
  }
}

fn give(edit trip: Trip, orders: Orders) {
  claim takes_no_time(old trip, trip)

  if not trip.is_under_way(orders.bus) { return }
  trip.leave_in(orders.bus, orders.leaves_in)
  trip.choose_rests(orders.bus, orders.rests)
}

// The trip at each minute, until every bus has arrived or broken down, and each bus's journey.
pub data Night { minutes: List<Trip>, journeys: List<Journey> }

pub fn Night.last_minute(self) -> Int { @minutes.size - 1 }

pub fn Night.at(self, minute: Int) -> read Trip { @minutes[min(minute, @last_minute())] }

pub fn play(start: Trip, events: [Event], escort: Size) -> Night {
  // Whatever is done, every minute of the night has all the families that set out, each one whole.
  claim every later in result.minutes { has_same_people(start.manifest, later.manifest) }
  claim every minute in 1..result.minutes.size {
    moves_only_the_stranded(result.minutes[minute - 1].manifest, result.minutes[minute])
  }

  claim are_rests_taken(result.minutes) by { hours.kept_clocks_mean_rests(result.minutes) }

  // The night never ends with a family still waiting for the bus that was sent.
  claim result.minutes.last() is some(ending)
    and every family in ending.manifest.families { family.pickup is none }

  var trip = start, minutes = List<Trip>(), journeys = List<Journey>()
  last_event = events.map(event => event.minute).max() else 0
  loop {
    invariant has_same_people(start.manifest, trip.manifest)
    invariant every later in minutes { has_same_people(start.manifest, later.manifest) }
    invariant every at in 1..minutes.size {
      moves_only_the_stranded(minutes[at - 1].manifest, minutes[at])
    }

    invariant if minutes.last() is some(last) { moves_only_the_stranded(last.manifest, trip) }
    invariant every at in 1..minutes.size {
      keep_their_clocks(minutes[at - 1].buses, minutes[at].buses)
    }

    invariant if minutes.last() is some(last) { keep_their_clocks(last.buses, trip.buses) }

    minute = minutes.size
    apply_due(edit trip, events, minute)
    forecast.observe(edit journeys, trip.buses, minute, escort)
    minutes.push(trip)
    if minute >= last_event and not trip.buses.any(bus => bus.is_under_way()) {
      return Night { minutes, journeys }
    }

    trip.tick()
  }
}
