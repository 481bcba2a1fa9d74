import test_tabs { css, open_tab, wait }
import ../rules/made_up
import ./steps

with test_tabs

test "the panel follows the chosen bus through its first rest" {
  tab = open_tab("/")
  tab.click("Bus 2")
  expect tab.is_visible("39 aboard, 5 spare")
  expect (tab.count(css(".seat.booked")), tab.count(css(".seat.spare"))) == (39, 5)

  // It leaves at minute 3, and at 73 km/h its first three legs take 79, 50 and 50.
  tab.type("Time", "211")
  expect tab.is_visible("Resting at Perdões, 1 min to go")
  expect tab.is_visible("Driven since a rest: 2 h 59 of 4 h 00")
  expect tab.attribute(css(".gauge div"), "style") == "width: 74%;"
  tab.type("Time", "212")
  expect tab.is_visible("Leaving Perdões")
    and tab.is_visible("Driven since a rest: 0 min of 4 h 00")
}

test "the panel follows a relief bus from its town to its pickup" {
  tab = open_tab("/")
  steps.break_down(tab, "Bus 12", 48)
  expect tab.texts(css("[aria-label='Selected bus'] h2 small")) == ["68 km/h"]
  tab.click("Send this rescue")
  tab.click("Bus 13")
  expect tab.texts(css("[aria-label='Selected bus'] h2"))[0].starts_with("Bus 13")
  expect tab.texts(css("[aria-label='Selected bus'] h2 small")) == ["relief, 76 km/h"]
  for (minute, clock, whereabouts) in [
    (92, "23:12", "Waiting to leave Belo Horizonte"),
    (93, "23:13", "Leaving Belo Horizonte"),
    (100, "23:20", "At km 9, heading for Itaguara"),
    (107, "23:27", "Picking up stranded fans"),
    (114, "23:34", "Picking up stranded fans"),
  ] {
    tab.type("Time", "{minute}")
    expect tab.texts(css(".clock, .whereabouts")) == [clock, whereabouts]
  }

  tab.type("Time", "115")
  expect tab.is_visible("35 aboard, 9 spare")
}

test "a bus that has no bay says how long its rest has to go" {
  tab = open_tab("/")
  tab.click("Bus 4")
  tab.type("Time", "200")
  expect tab.texts(css(".clock, .whereabouts")) == ["01:00", "No bay at Perdões, 48 min to go"]
}

test "each family has as many seats under its name as it has people" {
  tab = open_tab("/")
  tab.click("Bus 2")
  for booking in made_up.families(37).filter(booking => booking.bus == 1) {
    expect tab.count(css(".seat[data-tip='{booking.label()}']")) == booking.members.size
  }
}

test "holds add up" {
  tab = open_tab("/")
  tab.type("Time", "60")
  tab.click("Hold it 15 min")
  tab.click("Hold it 15 min")
  tab.type("Time", "70")
  expect tab.is_visible("Held up at km 71, 20 min to go")
}

test "a breakdown stops the clock, strands the fans, and can't be done twice" {
  tab = open_tab("/")
  tab.click("Play")
  wait(1s)
  tab.click("Break it down")
  expect tab.is_visible("Play") and tab.is_visible("36 fans are stranded")
  expect tab.is_disabled("Break it down") and tab.is_disabled("Hold it 15 min")
}

test "a bus that has arrived can't be broken down" {
  tab = open_tab("/")
  tab.type("Time", "620")
  expect tab.is_visible("At the meeting point") and tab.is_disabled("Break it down")
}

test "a change in the past says what it drops, and Undo brings that back" {
  tab = open_tab("/")
  steps.break_down(tab, "Bus 1", 60)
  tab.type("Time", "30")
  tab.click("Hold it 15 min")
  expect tab.is_visible("The night now goes differently, without 1 later event. Undo puts it back.")
  tab.click("Undo")
  tab.type("Time", "60")
  expect tab.is_visible("Broken down at km 71")
}
