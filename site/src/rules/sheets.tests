import ./rehearsal { Change, Event, play }
import ./rescue { Rescue, Transfer }
import ./samples { caravan }

test "a stop is on the sheet until the minute after the bus pulls out" {
  night = play(caravan([[1]]), [], 700)

  // It rests at Perdões until minute 245, and is in at 620.
  (now, first, count) =
    each((0, some(0), 8), (1, some(1), 7), (245, some(3), 5), (246, some(4), 4), (900, none, 0))
  ahead = draw_up(night, now).buses[0].ahead
  expect ahead.first()?.stop == first and ahead.size == count
}

test "a family is on its broken bus's sheet until it has boarded the one that was sent" {
  rescue = Rescue { relief: [0], transfers: [Transfer { family: 1, bus: 2 }] }
  events = [
    Event { minute: 30, change: :break_down(0) },
    Event { minute: 30, change: :rescue(rescue) },
  ]
  night = play(caravan([[2, 3], [1]]), events, 700)

  // The relief bus leaves in 45 minutes, takes 24 over the 30 km, and 8 to load.
  (before, after) = (draw_up(night, 106), draw_up(night, 107))
  expect before.buses.map(sheet => sheet.aboard) == [[0, 1], [2], []]
  expect before.buses.map(sheet => sheet.pickups.size) == [0, 0, 1]
  expect after.buses.map(sheet => sheet.aboard) == [[0], [2], [1]]
  expect after.buses[2].pickups.is_empty() and after.buses[0].ahead.is_empty()
}

type Minute = Int where 0 <= it <= 700
type BusId = Int where 0 <= it < 5
data Delay { minute: Minute, bus: BusId, rest_at: Stop? }

test "no departure on a sheet is before the rest is over, and every other safe time is given" (
  escort: Minute,
  delays: [Delay; 4],
) {
  events = delays.map(delay => Event {
    minute: delay.minute,
    change: if delay.rest_at is some(stop) {
      Change.add_rest(delay.bus, stop)
    } else {
      :hold(delay.bus)
    },
  })

  night = play(caravan([[1], [1], [1], [1], [1]]), events, escort)
  for bus, sheet in draw_up(night, 0).buses {
    expect sheet.ahead.size == 8
    for call in sheet.ahead {
      // This watches the bus itself, and not what the forecast says of its rest.
      last_resting = night.minutes.find_last_where(
        trip => trip.buses[bus].stop == call.stop and trip.buses[bus].rest_left > 0
      )
      safe = night.journeys[bus].visit(call.stop)?.departure?.latest_safe else panic("it leaves")
      if last_resting is some(minute) { expect call.leaves > minute }
      expect call.latest_safe
        == if last_resting is some(minute) and safe <= minute { none } else { some(safe) }
    }
  }
}
