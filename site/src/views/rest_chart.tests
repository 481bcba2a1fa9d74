import test_tabs { css, open_tab }

test "the chart has each rest at its stop, its hour and its row" with test_tabs {
  tab = open_tab("/")
  tab.click("Rest stops")
  expect tab.texts(css("[aria-label='Rests at Perdões'] .in_bay")).join(" ") == "2 1 3 10 11 12"
  expect tab.texts(css("[aria-label='Rests at Perdões'] .overflow")).join(" ") == "4 5 6 7 9 8"

  // Bus 4 is the first to overflow, so it's in the row under the three bays.
  // It's there from minute 188 for 60, and the night's 626 minutes are drawn from 110 to 980.
  block = css("[aria-label='Bus 4, 00:48 to 01:48'] rect")
  for (name, value) in [("y", 42.0), ("x", 371.0), ("width", 83.0)] {
    expect tab.attribute(block, name)?.to_float()?.round() == value
  }

  tab.click("Stagger the rests")
  expect (tab.count(css(".block")), tab.count(css(".block.overflow"))) == (24, 0)
}
