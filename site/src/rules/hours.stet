// The rest rule as someone at the roadside would check it, from where a bus is seen each minute,
// without trusting the driver's clock. Its limits are written out, so that they don't come from the
// code that they judge.
import ./bus { Bus }
import ./route { Speed, Stop, leg_minutes, meeting_point }
import ./trip { Trip }

// Every minute on the move goes on the driver's clock, and only a full rest takes any off.
pub spec fn keeps_the_clock(before: Bus, after: Bus) -> Bool {
  (if after.position() != before.position() {
    after.driver.at_wheel == before.driver.at_wheel + 1 and after.driver.rested == 0
  })
    and (if after.driver.at_wheel < before.driver.at_wheel { after.driver.rested >= 30 })
    and after.driver.rested <= before.driver.rested + 1
}

pub spec fn keep_their_clocks(before: [Bus], after: [Bus]) -> Bool {
  after.size >= before.size and every id, bus in before { keeps_the_clock(bus, after[id]) }
}

// `standing` is how long a bus has stood still. `moving` is how long it has been on the move since
// it last stood for half an hour on end.
spec data Tally { moving: Int, standing: Int }

spec fn tally(minutes: [Trip], id: Int, now: Int) -> Tally {
  require 0 <= now < minutes.size
  decreases now

  if now == 0 { return Tally { moving: 0, standing: 0 } }
  before = minutes[now - 1].buses.get(id) else return Tally { moving: 0, standing: 0 }
  so_far = tally(minutes, id, now - 1)
  if minutes[now].buses.get(id)?.position() != before.position() {
    return Tally { moving: so_far.moving + 1, standing: 0 }
  }

  standing = so_far.standing + 1
  Tally { moving: if standing >= 30 { 0 } else { so_far.moving }, standing }
}

// No bus moves for more than four hours without standing still for half an hour.
pub spec fn are_rests_taken(minutes: [Trip]) -> Bool {
  every now, trip in minutes {
    every id in 0..trip.buses.size { tally(minutes, id, now).moving <= 240 }
  }
}

pub proof fn kept_clocks_mean_rests(minutes: [Trip]) {
  require every now in 1..minutes.size {
    keep_their_clocks(minutes[now - 1].buses, minutes[now].buses)
  }

  claim are_rests_taken(minutes)

  prove every now, trip in minutes {
    every id in 0..trip.buses.size { tally(minutes, id, now).moving <= 240 }
  } by {
    tally_is_on_the_clock(minutes, id, now)
  }
}

proof fn tally_is_on_the_clock(minutes: [Trip], id: Int, now: Int) {
  require every at in 1..minutes.size {
    keep_their_clocks(minutes[at - 1].buses, minutes[at].buses)
  }

  require 0 <= now < minutes.size and 0 <= id < minutes[now].buses.size
  decreases now

  spec seen = tally(minutes, id, now)
  spec driver = minutes[now].buses[id].driver
  claim 0 <= seen.moving <= driver.at_wheel and (seen.moving == 0 or driver.rested <= seen.standing)

  if now > 0 and id < minutes[now - 1].buses.size { tally_is_on_the_clock(minutes, id, now - 1) }
}

// The fewest minutes in which a bus could lawfully finish, even if it could stop anywhere: its
// driving, and half an hour each time that the driver would go over four hours.
pub spec fn least_to_go(bus: Bus) -> Int {
  driving = driving_from(bus.stop, bus.speed) - bus.along
  rests = max(0, bus.driver.at_wheel + driving - 1) / 240
  rest_so_far = if rests > 0 and bus.driver.at_wheel > 0 { bus.driver.rested } else { 0 }
  driving + 30 * rests - rest_so_far
}

spec fn driving_from(stop: Stop, speed: Speed) -> Int {
  decreases meeting_point - stop

  if stop == meeting_point { 0 } else { leg_minutes(stop, speed) + driving_from(stop + 1, speed) }
}
