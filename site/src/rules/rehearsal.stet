// A rehearsal is a setup and what the organizer did, and when. Nothing else is kept: every minute
// of the night is played out from those, so she can wind back to any of them.
import json { Json }
import ./bus { is_one_minute }
import ./club { Setup }
import ./forecast { Journey }
import ./hours { are_rests_taken, keep_their_clocks }
import ./manifest { has_same_people }
import ./names
import ./rescue { Rescue }
import ./route { Stop }
import ./sightings { Sightings }
import ./stagger { Orders }
import ./trip { Trip, moves_only_the_stranded, takes_no_time }

pub const hold_minutes = 15

// Every minute up to the last event is played, so a saved event can't be just any distance away.
pub const last_event_minute = 3 * 24 * 60
pub type EventMinute = Int where 0 <= it <= last_event_minute

// These bound the rest of the work of playing a night, so that no saved text can hang the page.
pub const most_events = 500
pub const most_relief_buses = 50
const longest_wait_to_leave = 24 * 60

pub type Change =
  | break_down(bus: Size)
  | hold(bus: Size)
  | add_rest(bus: Size, stop: Stop)
  | drop_rest(bus: Size, stop: Stop)
  | stagger(List<Orders>)
  | rescue(Rescue)

pub Change is Json

spec fn Change.names(self, id: Int) -> Bool {
  match self {
    :break_down(bus) | :hold(bus) | :add_rest(bus, _) | :drop_rest(bus, _) => bus == id
    :stagger(all_orders) => any orders in all_orders { orders.bus == id }
    :rescue(rescue) => any transfer in rescue.transfers { transfer.bus == id }
  }
}

pub data Event { minute: EventMinute, change: Change }
pub Event is Json

pub data Rehearsal { setup: Setup = Setup {}, events: List<Event> = [] }
pub Rehearsal is Json

// Saved text may have been damaged, or written by hand.
pub fn from_saved(text: Str) -> Rehearsal? {
  var saved = try json.try_decode<Rehearsal>(text)
  if saved.setup.own_list is some(list) {
    saved.setup.own_list = list.map(names.with_loadable_names)
  }

  if are_playable(saved.events) { saved } else { none }
}

// The events have to be in order, since the page takes the first few to be the past.
fn are_playable(events: [Event]) -> Bool {
  events.size <= most_events
    and events.is_sorted_by(event => event.minute)
    and relief_left_after(events) >= 0
    and events.all(event => event.change.has_sound_orders())
}

// How many more relief buses the night may hire.
pub fn relief_left_after(events: [Event]) -> Int {
  most_relief_buses - events.sum(event => event.change.buses_hired())
}

fn Change.buses_hired(self) -> Int {
  if self is :rescue(rescue) { rescue.relief.size } else { 0 }
}

fn Change.has_sound_orders(self) -> Bool {
  :stagger(all_orders) = self else return true
  all_orders.all(
    orders => orders.leaves_in <= longest_wait_to_leave and orders.rests.size <= route.meeting_point
  )
}

// Later events answered a night that now goes differently, so they're dropped. This refuses an
// event that would stop the rehearsal from being read back.
pub fn Rehearsal.add(edit self, event: Event) -> ignorable Bool {
  events = @events.filter(earlier => earlier.minute <= event.minute) + [event]
  if not are_playable(events) { return false }
  @events = events
  true
}

// What she can do to a rehearsal as a whole. `load_list` has a setup with the list that she loaded.
pub type Revision = start_over | set_up(Setup) | load_list(Setup)

// This alone says when a night starts over, and returns whether it has.
pub fn Rehearsal.revise(edit self, revision: Revision) -> ignorable Bool {
  starts_over = match revision {
    :start_over => true

    // A rescue names families, so the events can't outlast a change in who is coming.
    :set_up(setup) => not setup.has_same_crowd(@setup)

    // Any list that she loads counts, even the one that's in use.
    :load_list(_) => true
  }

  if starts_over { @events.clear() }
  if revision is :set_up(setup) | :load_list(setup) { @setup = setup }
  starts_over
}

// A change to a bus that isn't under way does nothing.
pub fn apply(edit trip: Trip, change: Change) {
  claim takes_no_time(old trip, trip)
  claim every id, bus in old trip.buses { trip.buses[id] == bus or change.names(id) }

  match change {
    :break_down(bus) if trip.is_under_way(bus) => trip.break_down(bus)
    :hold(bus) if trip.is_under_way(bus) => trip.hold(bus, hold_minutes)
    :add_rest(bus, stop) if trip.is_under_way(bus) => {
      trip.choose_rests(bus, trip.buses[bus].chosen_rests + [stop])
    }
    :drop_rest(bus, stop) if trip.is_under_way(bus) => {
      trip.choose_rests(bus, trip.buses[bus].chosen_rests.filter(other => other != stop))
    }
    :stagger(all_orders) => for orders in all_orders { give(edit trip, orders) }
    :rescue(rescue) => rescue.carry_out(edit trip)
    else => {}
  }
}

spec fn is_named_at(events: [Event], id: Int, minute: Int) -> Bool {
  any event in events { event.minute == minute and event.change.names(id) }
}

fn apply_due(edit trip: Trip, events: [Event], minute: Int) {
  claim takes_no_time(old trip, trip)
  claim every id, bus in old trip.buses { trip.buses[id] == bus or is_named_at(events, id, minute) }

  for event in events {
    invariant takes_no_time(old trip, trip)
    invariant every id, bus in old trip.buses {
      trip.buses[id] == bus or is_named_at(events, id, minute)
    }

    if event.minute == minute { apply(edit trip, event.change) }
  }
}

fn give(edit trip: Trip, orders: Orders) {
  claim takes_no_time(old trip, trip)

  if not trip.is_under_way(orders.bus) { return }
  trip.leave_in(orders.bus, orders.leaves_in)
  trip.choose_rests(orders.bus, orders.rests)
}

// The trip at each minute, until every bus has arrived or broken down, and each bus's journey.
pub type Night { pub readonly minutes: List<Trip>, pub readonly journeys: List<Journey> }
  claim @minutes.last() is some(ending)
    and ending.buses.size == @journeys.size
    and every id, bus in ending.buses { bus.is_broken or @journeys[id].arrival is not none }

pub fn Night.last_minute(self) -> Int { @minutes.size - 1 }

pub fn Night.ending(self) -> read Trip { @minutes[@last_minute()] }

pub fn Night.at(self, minute: Int) -> read Trip { @minutes[min(minute, @last_minute())] }

pub fn play(start: Trip, events: [Event], escort: Size) -> Night {
  // Whatever is done, every minute of the night has all the families that set out, each one whole.
  claim every later in result.minutes { has_same_people(start.manifest, later.manifest) }
  claim result.minutes.first() is some(first) and takes_no_time(start, first)
  claim is_played(result.minutes, events)
  claim are_rests_taken(result.minutes) by { hours.kept_clocks_mean_rests(result.minutes) }

  // The night never ends with a family still waiting for the bus that was sent.
  claim result.minutes.last() is some(ending)
    and every family in ending.manifest.families { family.pickup is none }

  // The journeys' times are those of this night.
  claim sightings_of(result.minutes).bear_out_all(result.journeys, escort)
  claim every id, journey in result.journeys {
    is_on_time_if_safe(journey, id, events, escort)
  } by {
    safe_departures_hold(result, events, id, escort)
  }

  var trip = start, minutes = List<Trip>(), journeys = List<Journey>()
  last_event = events.map(event => event.minute).max() else 0
  loop {
    invariant has_same_people(start.manifest, trip.manifest)
    invariant every later in minutes { has_same_people(start.manifest, later.manifest) }
    invariant if minutes.first() is some(first) {
      takes_no_time(start, first)
    } else {
      trip == start
    }

    invariant is_played(minutes, events)
    invariant if minutes.last() is some(last) { follows(last, trip, [], 0) }
    invariant journeys.size <= trip.buses.size
    invariant sightings_of(minutes).bear_out_all(journeys, escort)

    minute = minutes.size
    apply_due(edit trip, events, minute)
    record(edit minutes, edit journeys, trip, escort)
    if minute >= last_event and not trip.buses.any(bus => bus.is_under_way()) {
      return Night { minutes, journeys }
    }

    trip.tick()
  }
}

fn record(edit minutes: List<Trip>, edit journeys: List<Journey>, trip: Trip, escort: Size) {
  proved require journeys.size <= trip.buses.size
    and sightings_of(minutes).bear_out_all(journeys, escort)
  claim journeys.size == trip.buses.size and sightings_of(minutes).bear_out_all(journeys, escort)
  claim minutes == old minutes + [trip]

  forecast.observe(edit journeys, trip.buses, minutes.size, escort)
  proof sightings.notes_are_borne_out(
    sightings_of(minutes),
    old journeys,
    journeys,
    trip.buses,
    escort,
  )
  minutes.push(trip)
}

pub spec fn sightings_of(minutes: [Trip]) -> Sightings {
  Sightings { start: 0, minutes: minutes.map(trip => trip.buses) }
}

// How the trip at some minute follows from the one before.
spec fn follows(before: Trip, after: Trip, events: [Event], minute: Int) -> Bool {
  moves_only_the_stranded(before.manifest, after)
    and keep_their_clocks(before.buses, after.buses)
    and every id, bus in before.buses {
      is_one_minute(bus, after.buses[id]) or is_named_at(events, id, minute)
    }
}

spec fn is_played(minutes: [Trip], events: [Event]) -> Bool {
  every minute in 1..minutes.size {
    follows(minutes[minute - 1], minutes[minute], events, minute)
  }
}

// A bus whose departure is called safe makes the escort, unless a later event names that very bus.
spec fn is_on_time_if_safe(journey: Journey, id: Int, events: [Event], escort: Int) -> Bool {
  every visit in journey.visits {
    if visit.departure is some(departure) and departure.is_safe() {
      journey.is_in_by(escort)
        or any event in events { event.minute > departure.minute and event.change.names(id) }
    }
  }
}

proof fn safe_departures_hold(night: Night, events: [Event], id: Int, escort: Int) {
  require is_played(night.minutes, events)
  require sightings_of(night.minutes).bear_out_all(night.journeys, escort)
  require night.minutes.last()?.buses.get(id) is some(last) and not last.is_under_way()
  claim is_on_time_if_safe(night.journeys[id], id, events, escort)

  sightings.safe_means_on_time(sightings_of(night.minutes), id, night.journeys[id], escort)
}
