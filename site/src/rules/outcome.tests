import ./rehearsal { Event, play }
import ./samples { caravan }

test "an outcome counts each fan once" {
  events = [Event { minute: 30, change: :break_down(0) }, Event { minute: 30, change: :hold(2) }]
  outcome = Outcome(play(caravan([[1], [2, 2], [16]]), events, 630), 630)
  expect (outcome.fans_stranded, outcome.fans_on_time, outcome.fans_late) == (1, 4, 16)
  expect outcome.late_buses == [2] and outcome.last_arrival == 655 and outcome.spread() == 25
}

test "a bus that ends the night empty is neither late, nor the first or the last in" {
  outcome = Outcome(play(caravan([[], [2], [3], []]), [], 630), 630)
  expect (outcome.fans_on_time, outcome.fans_late) == (2, 3) and outcome.late_buses == [2]
  expect (outcome.first_arrival, outcome.last_arrival) == (some(630), some(640))
}
