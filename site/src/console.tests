// When a night starts over, and what Undo brings back.
import test_tabs { css, open_tab }
import ./views/steps { set_escort, set_tickets }

with test_tabs

test "Start over and new tickets say how many events went, and Undo brings them back" {
  set_time_limit(120s)
  tab = open_tab("/")
  tab.click("Stagger the rests")
  tab.type("Time", "60")
  tab.click("Bus 6")
  tab.click("Hold it 15 min")

  // An event that's ahead of the clock counts too.
  tab.type("Time", each("60", "30"))
  if each(true, false) { tab.click("Start over") } else { set_tickets(tab, 40) }
  expect tab.is_visible("2 events were dropped. Undo brings them back until the page is reloaded.")
  expect tab.count(css(".entry")) == 0
  tab.click("Undo")
  expect tab.texts(css(".entry")) == ["21:40 New plans for 12 buses", "22:40 Bus 6 held 15 min"]
}

test "there's only a notice if an event went" {
  tab = open_tab("/")
  set_tickets(tab, 40)
  tab.click("Hold it 15 min")
  set_escort(tab, "09:00")
  expect tab.count(css(".entry")) == 1 and not tab.screen().contains("dropped")
  tab.click("Start over")
  expect tab.is_visible("1 event was dropped. Undo brings it back until the page is reloaded.")
}
