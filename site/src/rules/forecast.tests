import ./rehearsal
import ./trip { Trip }

test "a journey has each stop's times, and the latest safe departure from it" {
  journey = look_ahead([Bus(60, leaves_in: 5)], 100, 800)[0]
  expect journey.visits.map(visit => visit.arrives) == [100, 200, 260, 320, 435, 485, 535, 645, 725]
  expect journey.visits.filter_map(visit => visit.departure?.minute)
    == [105, 200, 260, 350, 435, 485, 565, 645]
  expect journey.arrival == 725
  expect (journey.minutes_late(725), journey.minutes_late(724)) == (0, 1)

  latest = journey.visits.filter_map(visit => visit.departure?.latest_safe)
  expect latest == [120, 215, 275, 395, 480, 530, 640, 720]
}

test "the fourth bus into three bays overflows" {
  journeys = look_ahead(List.filled(4, Bus(60)), 0, 800)
  expect journeys.map(journey => journey.overflows()) == [0, 0, 0, 1]
  expect journeys[3].visit(3)?.rest_ends == 215 + 60
}

test "a broken bus never leaves or arrives" {
  var bus = Bus(60)
  bus.break_down()
  expect look_ahead([bus], 0, 800) == [Journey { visits: [Visit { stop: 0, arrives: 0 }] }]
}

type Delay = Int where 0 <= it <= 40
data Plan { speed: route.Speed, leaves_in: Delay, rests: [Stop; 2] }
data Call { arrives: Int, leaves: Int, rest: Rest = :no_rest }

// The README's rules as someone would work them on paper, a stop at a time and not a minute at a
// time. It shares only the table of towns with the code.
fn timetable(plans: [Plan]) -> List<List<Call>> {
  var calls = List<List<Call>>(), at_wheel = List.filled(plans.size, 0)
  for plan in plans { calls.push([Call { arrives: 0, leaves: plan.leaves_in }]) }
  for stop in 1..=8 {
    arrivals =
      List.filled_by(plans.size, id => (calls[id][stop - 1].leaves + drive_to(stop, plans[id]), id))
    var bays_left_at = List<Int>()
    for (arrives, id) in arrivals.sorted() {
      var call = Call { arrives, leaves: arrives }
      at_wheel[id] += drive_to(stop, plans[id])
      if stop < 8
          and (plans[id].rests.has(stop) or at_wheel[id] + drive_to(stop + 1, plans[id]) > 240) {
        at_wheel[id] = 0
        if bays_left_at.count(minute => minute > arrives) < route.bays(stop) {
          call = Call { arrives, leaves: arrives + 30, rest: :in_bay }
          bays_left_at.push(call.leaves)
        } else {
          call = Call { arrives, leaves: arrives + 60, rest: :overflow }
        }
      }

      calls[id].push(call)
    }
  }

  calls
}

fn drive_to(stop: Stop, plan: Plan) -> Int {
  ((route.km(stop) - route.km(stop - 1)) * 60).ceil_div(plan.speed)
}

test "the searches and the page both get the times of a timetable worked on paper" (
  plans: [Plan; 8],
) {
  var buses = plans.map(plan => Bus(plan.speed, plan.leaves_in))
  for id, plan in plans { buses[id].choose_rests(plan.rests) }
  journeys = look_ahead(buses, 0, 620)
  expect rehearsal.play(Trip(buses), [], 620).journeys == journeys

  for id, calls in timetable(plans) {
    expect journeys[id].arrival == calls[8].arrives
    for stop, call in calls[..8] {
      visit = journeys[id].visits[stop]
      expect (visit.arrives, visit.rest) == (call.arrives, call.rest)
      expect visit.departure?.minute == call.leaves
      expect call.rest == :no_rest or visit.rest_ends == call.leaves
    }
  }
}

test "a rest ends when its bus breaks down" {
  events = [rehearsal.Event { minute: 220, change: :break_down(0) }]
  night = rehearsal.play(Trip([Bus(60), Bus(60)]), events, 620)
  expect night.journeys[0].visit(3)
    == Visit { stop: 3, arrives: 215, rest: :in_bay, rest_ends: 220 }
}
