import ./made_up
import ./samples { caravan }
import ./spreadsheet

test "changing the past drops what came after, and keeps that minute's events" {
  var rehearsal = Rehearsal {}
  for minute in [10, 20, 30, 20] { rehearsal.add(Event { minute, change: :hold(0) }) }
  expect rehearsal.events.map(event => event.minute) == [10, 20, 20]
}

test "the events outlast new hours, but not a new list or the made-up fans coming back" {
  listed = Setup { own_list: spreadsheet.read(samples.short_list) }
  (next, events_left) = each(
    (Setup { ..listed, escort: 2000 }, 1),
    (Setup { ..listed, fans_per_bus: 40 }, 1),
    (Setup { own_list: spreadsheet.read("name\nAna") }, 0),
    (Setup {}, 0),
  )
  var rehearsal = Rehearsal { setup: listed, events: [Event { minute: 5, change: :hold(0) }] }
  expect rehearsal.revise(:set_up(next)) == (events_left == 0)
  expect rehearsal.events.size == events_left and rehearsal.setup == next
}

test "adding or dropping one rest leaves the others" {
  var trip = caravan([[1]])
  for stop in [1, 4, 6] { apply(edit trip, :add_rest(0, stop)) }
  apply(edit trip, :drop_rest(0, 4))
  expect trip.buses[0].chosen_rests == [1, 6]
}

test "no change reaches a bus that has arrived" {
  start = caravan([[1]], after_minutes: 620)
  var trip = copy start
  orders = Orders { bus: 0, leaves_in: 5, rests: [] }
  apply(edit trip, each(Change.break_down(0), Change.hold(0), Change.stagger([orders])))
  expect trip == start
}

test "a saved event about a bus that doesn't exist is ignored" {
  start = caravan([[1]])
  expect play(start, [Event { minute: 0, change: :break_down(7) }], 630) == play(start, [], 630)
}

fn is_read_back(events: List<Event>) -> Bool {
  from_saved(json.encode(Rehearsal { events })) == Rehearsal { events }
}

test "a saved rehearsal is read up to each limit, and not past it" {
  extra = each(0, 1)
  changes: List<Change> = each(
    List.filled(500 + extra, Change.hold(0)),
    [25, 25 + extra].map(count => Change.rescue(Rescue { relief: List<Stop>.filled(count, 1) })),
    List.filled(1, Change.stagger([Orders { bus: 0, leaves_in: 1440 + extra, rests: [] }])),
    List.filled(1, Change.stagger([
      Orders { bus: 0, leaves_in: 0, rests: List<Stop>.filled(8 + extra, 1) },
    ])),
  )
  expect is_read_back(changes.map(change => Event { minute: 0, change })) == (extra == 0)
}

test "saved events have to be in order, though they may share a minute" {
  first = Event { minute: 50, change: :hold(0) }
  expect is_read_back([first, first])
  expect not is_read_back([first, Event { ..first, minute: 49 }])
}

fn saved_with_list(bookings: Str) -> Text { `{"setup":{"own_list":[` + bookings + "]}}" }

fn saved_family(fans: Int, bus: Int) -> Text {
  json.encode(club.Booking { surname: "Silva", members: List<Text>.filled(fans, "Ana"), bus })
}

test "a saved list is only read if the buses can carry it" {
  expect from_saved(saved_with_list("{saved_family(43, 11)},{saved_family(1, 11)}")) is not none
  damaged = each(
    "",
    saved_family(0, 0),
    saved_family(1, 12),
    "{saved_family(43, 11)},{saved_family(2, 11)}",
  )
  expect from_saved(saved_with_list(damaged)) is none
}

// The other tests encode their nights, so they wouldn't notice a change in how one is spelled.
test "each kind of change is read from its saved text, and a field that's left out has its default" {
  text = """
    \{"setup":\{"escort":1940},"events":[
      \{"minute":1,"change":\{"break_down":5}},
      \{"minute":1,"change":\{"hold":11}},
      \{"minute":1,"change":\{"add_rest":[1,2]}},
      \{"minute":1,"change":\{"drop_rest":[1,2]}},
      \{"minute":1,"change":\{"stagger":[\{"bus":0,"leaves_in":3,"rests":[4]}]}},
      \{"minute":1,"change":\{"rescue":\{"relief":[8]}}},
      \{"minute":1,"change":\{"rescue":\{"transfers":[\{"family":0,"bus":1}]}}}
    ]}
    """
  changes: List<Change> = [
    :break_down(5),
    :hold(11),
    :add_rest(1, 2),
    :drop_rest(1, 2),
    :stagger([Orders { bus: 0, leaves_in: 3, rests: [4] }]),
    :rescue(Rescue { relief: [8] }),
    :rescue(Rescue { transfers: [rescue.Transfer { family: 0, bus: 1 }] }),
  ]
  expect from_saved(text) == Rehearsal {
    setup: Setup { escort: 1940 },
    events: changes.map(change => Event { minute: 1, change }),
  }

  expect from_saved(`{"events":[]}`) == Rehearsal {}
  expect from_saved(`{"setup":{"fans_per_bus":44}}`)
    == Rehearsal { setup: Setup { fans_per_bus: 44 } }
}

test "a rehearsal that was saved before there were lists opens as it did" {
  text = `{"setup":{"start":1200,"escort":1900,"fans_per_bus":40},"events":[{"minute":5,"change":{"hold":0}}]}`
  expect from_saved(text) == Rehearsal {
    setup: Setup { start: 1200, escort: 1900, fans_per_bus: 40, own_list: none },
    events: [Event { minute: 5, change: :hold(0) }],
  }
}

// These are the things that the page lets an organizer do. Relief buses start at number 12.
type AnyBus = Int where 0 <= it < 14
type Move = wait(u8) | break_down(AnyBus) | hold(AnyBus) | add_rest(AnyBus, Stop) | stagger | rescue

fn rehearse(start: Trip, moves: [Move]) -> Night {
  var trip = copy start, now = 0, events = List<Event>()
  for move in moves {
    change: Change = match move {
      :wait(minutes) => {
        samples.run(edit trip, minutes)
        now += minutes
        continue
      }
      :break_down(bus) => :break_down(bus)
      :hold(bus) => :hold(bus)
      :add_rest(bus, stop) => :add_rest(bus, stop)
      :stagger => :stagger(stagger.suggest(trip, now, 620))
      :rescue => :rescue(rescue.propose(trip, now, 620, relief_left_after(events)).proposed.rescue)
    }

    apply(edit trip, change)
    events.push(Event { minute: now, change })
  }

  expect is_read_back(events)
  play(start, events, 620)
}

// A family only changes places when it's stranded, and then only to something that's beside it.
fn expect_no_leaps(before: Trip, after: Trip) {
  for id, family in after.manifest.families {
    earlier = before.manifest.families[id]
    if family.place == earlier.place { continue }
    expect after.is_stranded(earlier)
    expect 0 <= after.point_of(family) - before.point_of(earlier) <= 2 * route.steps_per_km
  }
}

// This goes only by where the bus is seen, and not by its driver's clock.
fn expect_rests_taken(night: Night, id: Int) {
  seen = night.minutes.filter_map(trip => trip.buses.get(id)?.position())
  var moving = 0, standing = 0
  for minute in 1..seen.size {
    if seen[minute] == seen[minute - 1] {
      standing += 1
    } else {
      (moving, standing) = (moving + 1, 0)
    }

    if standing >= 30 { moving = 0 }
    expect moving <= 240
  }
}

test "whatever has gone wrong, a rescue gets every fan to the meeting point" (
  fans_per_bus: club.FansPerBus,
  moves: [Move; 10],
) {
  set_time_limit(120s)
  night = rehearse(club.line_up(made_up.families(fans_per_bus)), moves + [Move.rescue])
  for minute in 1..night.minutes.size { expect_no_leaps(night.at(minute - 1), night.at(minute)) }

  ending = night.at(night.last_minute())
  var delivered = 0
  for id, bus in ending.buses {
    expect_rests_taken(night, id)
    if bus.activity() == :arrived { delivered += ending.manifest.aboard(id) }
  }

  expect delivered == 12 * fans_per_bus
}
