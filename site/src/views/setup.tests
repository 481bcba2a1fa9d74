import test_tabs { css, open_tab }
import ./steps { break_down, move_escort, move_first_bus, set_tickets }

with test_tabs

test "new hours keep the plan, and move the deadlines" {
  tab = open_tab("/")
  tab.click("Stagger the rests")
  tab.click("Set up")
  move_first_bus(tab, "21:00")
  move_escort(tab, "06:00")
  tab.click("Apply")
  expect tab.is_visible("12 buses will miss the 06:00 escort")
  expect tab.texts(css(".verdict dd")) == ["0 of 444", "06:20", "7 min", "0"]
  expect tab.texts(css("[data-cell='2-7'] strong")) == ["04:54"]
}

test "a form that's canceled, or applied untouched, changes nothing" {
  tab = open_tab("/")
  tab.click("Set up")
  tab.type("Tickets", "44")
  tab.click("Cancel")
  tab.click("Set up")
  tab.click("Apply")
  expect tab.is_visible("330 of 444") and tab.is_disabled("Undo")
}

test "a new crowd starts the night over, and a sold-out caravan needs a relief bus" {
  tab = open_tab("/")
  break_down(tab, "Bus 1", 60)
  set_tickets(tab, 44)
  expect tab.count(css(".entry")) == 0 and tab.texts(css(".clock")) == ["21:40"]
  break_down(tab, "Bus 1", 0)
  expect tab.texts(css(".ride")) == ["Bus 13 (relief) takes 44 at Belo Horizonte, by 22:33"]
}

test "a form that was left open doesn't wipe out the night that another tab has planned" {
  set_time_limit(120s)
  (first, second) = (open_tab("/"), open_tab("/"))
  first.click("Set up")
  set_tickets(second, 40)
  second.click("Hold it 15 min")
  move_escort(first, "09:00")
  first.click("Apply")
  expect second.texts(css(".entry")) == ["21:40 Bus 1 held 15 min"]
  expect second.is_visible("480 of 480")
}

test "a form shows and keeps what another tab has set up, apart from the slider that she moves" {
  set_time_limit(120s)
  sliders: List<Text> = ["First bus", "Escort", "Tickets"]
  mine: List<Text> = ["1200", "2000", "40"]
  theirs: List<Text> = ["1100", "2100", "30"]
  moved = each(0..3)
  both = List.filled_by(3, slider => if slider == moved { mine[slider] } else { theirs[slider] })

  (first, second) = (open_tab("/"), open_tab("/"))
  first.click("Set up")
  first.type(sliders[moved], mine[moved])
  second.click("Set up")
  for at, slider in sliders { second.type(slider, theirs[at]) }
  second.click("Apply")
  expect sliders.map(slider => first.value(slider)) == both

  first.click("Apply")
  second.click("Set up")
  expect sliders.map(slider => second.value(slider)) == both
}
