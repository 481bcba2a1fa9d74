// When a night starts over, and what Undo brings back.
import test_tabs { css, open_tab }
import ./rules/samples { short_list }
import ./views/steps { break_down, move_escort, paste_list, set_escort, set_first_bus, set_tickets }

with test_tabs

test "Start over and new tickets say how many events went, and Undo brings them back" {
  set_time_limit(120s)
  tab = open_tab("/")
  tab.click("Stagger the rests")
  tab.type("Time", "60")
  tab.click("Bus 6")
  tab.click("Hold it 15 min")

  // An event that's ahead of the clock counts too.
  tab.type("Time", each("60", "30"))
  if each(true, false) { tab.click("Start over") } else { set_tickets(tab, 40) }
  expect tab.is_visible("2 events were dropped. Undo brings them back until the page is reloaded.")
  expect tab.count(css(".entry")) == 0
  tab.click("Undo")
  expect tab.texts(css(".entry")) == ["21:40 New plans for 12 buses", "22:40 Bus 6 held 15 min"]
}

test "there's only a notice if an event went" {
  tab = open_tab("/")
  set_tickets(tab, 40)
  tab.click("Hold it 15 min")
  set_escort(tab, "09:00")
  expect tab.count(css(".entry")) == 1 and not tab.screen().contains("dropped")
  tab.click("Start over")
  expect tab.is_visible("1 event was dropped. Undo brings it back until the page is reloaded.")
}

test "a list and new hours that are applied at once are one step for Undo" {
  tab = open_tab("/")
  tab.type("Time", "60")
  tab.click("Hold it 15 min")
  paste_list(tab, short_list)
  move_escort(tab, "09:00")
  tab.click("Apply")
  expect tab.texts(css(".clock")) == ["21:40"] and tab.count(css(".entry")) == 0
  expect tab.is_visible("Everyone will make the 09:00 escort") and tab.is_visible("8 of 8")

  tab.click("Undo")
  expect tab.is_visible("Escort 08:00") and tab.is_visible("330 of 444")
  expect tab.texts(css(".entry")) == ["22:40 Bus 1 held 15 min"]
  expect tab.texts(css(".clock")) == ["22:40"]
}

test "the events and the clock move with the starting hour" {
  tab = open_tab("/")
  tab.type("Time", "30")
  tab.click("Hold it 15 min")
  break_down(tab, "Bus 1", 60)
  set_first_bus(tab, "20:40")
  expect tab.texts(css(".entry")) == ["21:10 Bus 1 held 15 min", "21:40 Bus 1 broke down"]
  expect tab.texts(css(".clock")) == ["21:40"]
}
