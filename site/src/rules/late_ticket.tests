import json
import ./made_up
import ./rehearsal { Change, Event }
import ./rescue { Rescue, Transfer }
import ./samples { short_list }
import ./spreadsheet
import ./route

fn listed(text: Str) -> Rehearsal {
  Rehearsal { setup: Setup { own_list: spreadsheet.read(text) } }
}

fn ticket_for(plan: Rehearsal, family: Size, name: Str = "Rita", surname: Str = "") -> Ticket {
  Ticket { family, chosen: plan.setup.bookings()[family], name, surname }
}

fn refusal_of(plan: Rehearsal, ticket: Ticket) -> Refusal? {
  _ = sell(plan, ticket) catch refusal { return refusal }
  none
}

test "the newcomer is the family's last member, and a family that has a name keeps it" {
  before = listed(short_list)
  var expected = before.setup.bookings()
  expected[0] = Booking { surname: "Silva", members: ["Ana", "Caio", "Ana"], bus: 2 }
  expect sell(before, ticket_for(before, 0, "\u{a0} Ana\t", each("", "Lima")))
    == Rehearsal { setup: Setup { own_list: expected } }
}

test "a tab in the newcomer's name becomes a space" {
  before = listed(short_list)
  expect sell(before, ticket_for(before, 0, "Rita\tMaria")).setup.bookings()[0].members[2]
    == "Rita Maria"
}

test "a blank name is refused" {
  before = listed(short_list)
  expect refusal_of(before, ticket_for(before, 0, each("", " \u{a0}\u{feff}"))) == :no_name
}

test "a lone fan needs a family name that no other family has" {
  before = listed(short_list)
  (surname, refusal) = each(
    (" \u{a0}", Refusal.no_surname),
    (" SILVA ", Refusal.surname_taken("Silva")),
    ("CONCEIC\u{327}A\u{303}O", Refusal.surname_taken("Conceição")),
  )
  expect refusal_of(before, ticket_for(before, 4, surname: surname)) == refusal
  expect sell(before, ticket_for(before, 4, surname: " Conceicao ")).setup.bookings()[4]
    == Booking { surname: "Conceicao", members: ["Bruno", "Rita"], bus: 4 }
}

test "a ticket is only for the family that she saw" {
  ticket = ticket_for(listed(short_list), each(0, 4), surname: "Lima")
  expect refusal_of(listed("name\nAna"), ticket) == :family_changed
}

// Each family is a size and a bus.
fn crowd(families: [(Int, Size)], changes: [(Int, Change)] = []) -> Rehearsal {
  own_list = List.filled_by(families.size, id => Booking {
    surname: "F{id}",
    members: List<Text>.filled(families[id].0, "Ana"),
    bus: families[id].1,
  })

  Rehearsal {
    setup: Setup { own_list },
    events: changes.map(((minute, change)) => Event { minute, change }),
  }
}

test "the last seat on a bus can be sold, and no more" {
  before = crowd(each([(43, 3)], [(1, 3), (42, 3)]))
  after = sell(before, ticket_for(before, 0))
  expect refusal_of(after, ticket_for(after, 0)) == :bus_full(3)
}

fn send(families: [Size], bus: Size, relief: List<route.Stop> = []) -> Change {
  :rescue(Rescue { relief, transfers: families.map(family => Transfer { family, bus }) })
}

test "a rescue's last seat can be sold to the stranded or to its own fans, and no more" {
  before = crowd([(2, 0), (3, 0), (38, 7), (1, 8)], [(60, :break_down(0)), (65, send([0, 1], 7))])
  after = sell(before, ticket_for(before, each(0..3)))
  expect after.events == before.events
  expect refusal_of(after, ticket_for(after, each(0..3))) == :rescue_full(65, 7)
  expect refusal_of(after, ticket_for(after, 3)) is none
}

test "a family's second rescue needs the seat too, even on a relief bus" {
  before = crowd(
    [(2, 0), (5, 7), (37, 8)],
    [
      (60, :break_down(0)),
      (60, send([0], 7)),
      (200, :break_down(7)),
      (200, :break_down(8)),
      (200, send([0, 1, 2], 12, relief: [2])),
    ],
  )
  expect refusal_of(before, ticket_for(before, each(0..3))) == :rescue_full(200, 12)
}

test "a sold ticket is saved, and its download loads back the same" {
  before = listed(short_list)
  odd = each("=1+1", "'=A", "'", "a;\"b\"", "007", "true", "a\tb", "a\r\nb")
  after = sell(before, ticket_for(before, 4, odd, odd))
  expect rehearsal.from_saved(json.encode(after)) == after
  expect spreadsheet.read(spreadsheet.write(after.setup.bookings())) == after.setup.bookings()
}

type Gap = Int where 0 <= it <= 90
data Mishap { gap: Gap, bus: club.ClubBus, is_rescued: Bool }

// The made-up fans, with each breakdown answered by the page's own proposal, or left for later.
fn rehearsed(fans_per_bus: club.FansPerBus, mishaps: [Mishap]) -> Rehearsal {
  var plan = Rehearsal { setup: Setup { fans_per_bus } }, minute = 0
  var trip = club.line_up(made_up.families(fans_per_bus))
  for mishap in mishaps {
    samples.run(edit trip, mishap.gap)
    minute += mishap.gap
    rehearsal.apply(edit trip, :break_down(mishap.bus))
    plan.add(Event { minute, change: :break_down(mishap.bus) })
    if not mishap.is_rescued { continue }
    change = Change.rescue(rescue.propose(trip, minute, 620, 50).proposed.rescue)
    rehearsal.apply(edit trip, change)
    plan.add(Event { minute, change })
  }

  plan
}

// This looks for a free seat in the night as it was, and never plays it with the newcomer.
fn model(plan: Rehearsal, id: Size) -> Refusal? {
  booked = made_up.families(plan.setup.fans_per_bus)
  start = club.line_up(booked)
  if start.manifest.spare(booked[id].bus) == 0 { return :bus_full(booked[id].bus) }
  for minute, trip in rehearsal.play(start, plan.events, 620).minutes {
    family = trip.manifest.families[id]
    bus = family.pickup else if family.place is :on_bus(own) { own } else { continue }
    if trip.manifest.spare(bus) == 0 { return :rescue_full(minute, bus) }
  }

  none
}

test "a ticket is sold just when there's a seat all night, and then no bus's times change" (
  fans_per_bus: club.FansPerBus,
  mishaps: [Mishap; 3],
  pick: u8,
) {
  set_time_limit(120s)
  before = rehearsed(fans_per_bus, mishaps)
  ticket = ticket_for(before, Int(pick) % before.setup.bookings().size)
  if model(before, ticket.family) is some(refusal) {
    expect refusal_of(before, ticket) == refusal
    return
  }

  // The forecast for a minute that she winds back to has only the first few events.
  after = sell(before, ticket)
  events = before.events[..Int(pick) % (before.events.size + 1)]
  for plans in [(before, after), (Rehearsal { ..before, events }, Rehearsal { ..after, events })] {
    (was, now) = (night_of(plans.0), night_of(plans.1))
    expect now.journeys == was.journeys and now.ending().manifest.fans() == 12 * fans_per_bus + 1
    expect now.ending().manifest.families.map(family => family.place)
      == was.ending().manifest.families.map(family => family.place)
  }
}
