import test_tabs { css, open_tab }
import ../rules/made_up
import ./steps { break_down }

test "the log leads back to each event, and starting over can be undone" with test_tabs {
  tab = open_tab("/")
  tab.type("Time", "30")
  tab.click("Hold it 15 min")
  break_down(tab, "Bus 3", 60)
  tab.click("22:10 Bus 1 held 15 min")
  expect tab.texts(css(".clock")) == ["22:10"]
  expect tab.texts(css(".ahead")) == ["22:40 Bus 3 broke down"]

  tab.click("Start over")
  expect tab.texts(css(".clock")) == ["21:40"] and tab.count(css(".entry")) == 0
  tab.click("Undo")
  expect tab.texts(css(".clock")) == ["22:10"] and tab.count(css(".entry")) == 2
}

test "the log says what each change of plan and each rescue was" with test_tabs {
  tab = open_tab("/")
  for _ in 0..2 { tab.click(css("[data-cell='2-2']")) }
  tab.click("Stagger the rests")
  break_down(tab, "Bus 1", 0)
  tab.click("Send this rescue")
  families = made_up.families(37).count(booking => booking.bus == 0)
  expect tab.texts(css(".entry")) == [
    "21:40 Bus 2 to rest at Oliveira",
    "21:40 Bus 2 to pass Oliveira",
    "21:40 New plans for 12 buses",
    "21:40 Bus 1 broke down",
    "21:40 Rescue sent for {families} families",
  ]
}
