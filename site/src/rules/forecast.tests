test "a journey has each stop's times, and the latest safe departure from it" {
  journey = look_ahead([Bus(60, leaves_in: 5)], 100, 800)[0]
  expect journey.visits.map(visit => visit.arrives) == [100, 200, 260, 320, 435, 485, 535, 645, 725]
  expect journey.visits.filter_map(visit => visit.departure?.minute)
    == [105, 200, 260, 350, 435, 485, 565, 645]
  expect journey.arrival == 725
  expect (journey.minutes_late(725), journey.minutes_late(724)) == (0, 1)

  latest = journey.visits.filter_map(visit => visit.departure?.latest_safe)
  expect latest == [120, 215, 275, 395, 480, 530, 640, 720]
}

test "the fourth bus into three bays overflows" {
  journeys = look_ahead(List.filled(4, Bus(60)), 0, 800)
  expect journeys.map(journey => journey.overflows()) == [0, 0, 0, 1]
  expect journeys[3].visit(3)?.rest_ends == 215 + 60
}

test "a broken bus never leaves or arrives" {
  var bus = Bus(60)
  bus.break_down()
  expect look_ahead([bus], 0, 800) == [Journey { visits: [Visit { stop: 0, arrives: 0 }] }]
}
