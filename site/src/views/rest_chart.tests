import test_tabs { css, open_tab }

test "the chart has each rest at its stop, its hour and its row" with test_tabs {
  tab = open_tab("/")
  tab.click("Rest stops")
  expect tab.texts(css("[aria-label='Rests at Perdões'] .in_bay")).join(" ") == "2 1 3 10 11 12"
  expect tab.texts(css("[aria-label='Rests at Perdões'] .overflow")).join(" ") == "4 5 6 7 9 8"

  // Bus 4 is the first to overflow, so it's in the row under the three bays.
  expect tab.attribute(css("[aria-label='Bus 4, 00:48 to 01:48'] rect"), "y") == "42"
  tab.click("Stagger the rests")
  expect (tab.count(css(".block")), tab.count(css(".block.overflow"))) == (24, 0)
}
