import test_tabs { css, open_tab }

test "the log leads back to each event, and starting over can be undone" with test_tabs {
  tab = open_tab("/")
  tab.type("Time", "30")
  tab.click("Hold it 15 min")
  tab.type("Time", "60")
  tab.click("Bus 3")
  tab.click("Break it down")
  tab.click("22:10 Bus 1 held 15 min")
  expect tab.texts(css(".clock")) == ["22:10"]
  expect tab.texts(css(".ahead")) == ["22:40 Bus 3 broke down"]

  tab.click("Start over")
  expect tab.texts(css(".clock")) == ["21:40"] and tab.count(css(".entry")) == 0
  tab.click("Undo")
  expect tab.texts(css(".clock")) == ["22:10"] and tab.count(css(".entry")) == 2
}
