import test_tabs { css, open_tab }
import ../rules/samples { short_list }
import ./steps { apply_list, break_down, move_escort, set_escort }

with test_tabs

const unplanned: List<Text> = ["330 of 444", "08:06", "1 h 38", "13"]

test "with no plan, three buses are late" {
  tab = open_tab("/")

  // Buses 6, 7 and 9 carry 40, 35 and 39. Bus 6 leaves at 21:55, drives 491 minutes and overflows
  // twice.
  expect tab.is_visible("3 buses will miss the 08:00 escort")
  expect tab.texts(css(".verdict dd")) == unplanned
  expect tab.texts(css(".arrival.late")) == ["08:06 · 6 late", "08:01 · 1 late", "08:01 · 1 late"]
  expect tab.count(css(".rest.overflow")) == 13
  tab.type("Time", "626")
  expect tab.is_visible("3 buses missed the 08:00 escort")
}

test "staggering brings the caravan in together, and every driver still rests twice" {
  tab = open_tab("/")
  tab.click("Stagger the rests")
  expect tab.is_visible("Overflows: 13 before, 0 now. The slowest buses now leave first.")
  expect tab.is_visible("Everyone will make the 08:00 escort")
  expect tab.texts(css(".verdict dd")) == ["444 of 444", "07:00", "7 min", "0"]
  for bus in 1..=12 {
    expect tab.count(css("[aria-label='Bus {bus}'] .rest.in_bay")) == 2
  }

  tab.type("Time", "620")
  expect tab.is_visible("Chegamos! Everyone made the 08:00 escort")
}

test "if the buses are late with no overflow, she's told to change the hours" {
  tab = open_tab("/")
  set_escort(tab, "06:00")
  tab.click("Stagger the rests")
  expect tab.texts(css(".summary > *")) == [
    "12 buses will miss the 06:00 escort",
    "Drivers' rests can't be cut. Try an earlier start or a later escort.",
  ]
  expect tab.texts(css(".verdict dd"))[3] == "0"
}

test "staggering twice is one step, which can be undone and redone" {
  tab = open_tab("/")
  tab.click("Stagger the rests")
  tab.click("Stagger the rests")
  expect tab.is_visible("No better plan was found from here.")
  tab.click("Undo")
  expect tab.texts(css(".verdict dd")) == unplanned and tab.is_disabled("Undo")
  tab.click("Redo")
  expect tab.is_visible("Everyone will make the 08:00 escort")
}

test "a rehearsal outlasts a reload, and winding back shows what was known then" {
  tab = open_tab("/")
  tab.type("Time", "60")
  tab.click("Stagger the rests")
  tab.reload()
  expect tab.texts(css(".clock")) == ["22:40"] and tab.is_visible("444 of 444")
  tab.type("Time", "59")
  expect tab.texts(css(".verdict dd")) == unplanned
}

test "Undo can't erase what another tab has done" {
  (first, second) = (open_tab("/"), open_tab("/"))
  first.type("Time", "60")
  first.click("Stagger the rests")
  second.click("Stagger the rests")
  expect first.is_visible("7 min") and first.is_disabled("Undo")
}

test "between a rescue and the end of the night, she's told that it gets everyone in" {
  tab = open_tab("/")
  advice = css(".summary p")
  tab.click("Stagger the rests")
  break_down(tab, "Bus 8", 60)
  expect tab.texts(advice) == ["They stay where they are until you send a rescue."]
  tab.click("Send this rescue")
  expect tab.texts(advice) == ["The rescue gets everyone in on time."]

  // The last bus is in at 07:08, which is minute 568.
  for (minute, expected) in [
    (59, "Play the night, then pick a bus and break it down."),
    (567, "The rescue gets everyone in on time."),
    (568, "Wind the clock back to try the night another way."),
  ] {
    tab.type("Time", "{minute}")
    expect tab.texts(advice) == [expected]
  }
}

test "a rescue that leaves fans late isn't said to get everyone in" {
  tab = open_tab("/")
  break_down(tab, "Bus 3", 200)
  tab.click("Send this rescue")
  expect tab.texts(css(".summary p"))
    == ["When a stop has no bay free, a half-hour rest takes an hour."]
}

test "empty buses don't count in the headline or the arrivals" {
  tab = open_tab("/")
  apply_list(tab, short_list)
  for _ in 0..2 {
    expect tab.is_visible("Everyone will make the 08:00 escort")
    expect tab.texts(css(".verdict dd")) == ["8 of 8", "07:11", "43 min", "13"]
    expect tab.texts(css(".lane:has(.late) .lane-number")) == ["6", "7", "9"]
    tab.reload()
  }

  // The last fan is in at minute 571, with empty buses still on the road.
  tab.type("Time", "570")
  expect tab.is_visible("Everyone will make the 08:00 escort")
  tab.type("Time", "571")
  expect tab.is_visible("Chegamos! Everyone made the 08:00 escort")
}

test "staggering counts late fans, and not late buses" {
  tab = open_tab("/")
  tab.click("Set up")
  move_escort(tab, "06:55")
  tab.type("Passenger list", "name,bus\n" + "Ana,7\n".repeat(40))
  tab.click("Apply")
  expect tab.is_visible("1 bus will miss the 06:55 escort") and tab.is_visible("0 of 40")
  tab.click("Stagger the rests")
  expect tab.is_visible("40 of 40")
}
