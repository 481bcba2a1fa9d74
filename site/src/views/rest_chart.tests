import test_tabs { css, open_tab }
import ../rules/rehearsal { Event, Rehearsal }
import ./steps { save_night }

test "the chart has each rest at its stop, its hour and its row" with test_tabs {
  tab = open_tab("/")
  tab.click("Rest stops")
  expect tab.texts(css("[aria-label='Rests at Perdões'] .in_bay")).join(" ") == "2 1 3 10 11 12"
  expect tab.texts(css("[aria-label='Rests at Perdões'] .overflow")).join(" ") == "4 5 6 7 9 8"

  // Bus 4 is the first to overflow, so it's in the row under the three bays.
  // It's there from minute 188 for 60, and the night's 626 minutes are drawn from 110 to 980.
  block = css("[aria-label='Bus 4, 00:48 to 01:48'] rect")
  for (name, value) in [("y", 42.0), ("x", 371.0), ("width", 83.0)] {
    expect tab.attribute(block, name)?.to_float()?.round() == value
  }

  tab.click("Stagger the rests")
  expect (tab.count(css(".block")), tab.count(css(".block.overflow"))) == (24, 0)
}

test "a bay's row is used again once it's free, and not before" with test_tabs {
  tab = open_tab("/")
  tab.click("Rest stops")
  for row, label in ["Bus 10, 01:16 to 01:46", "Bus 11, 01:16 to 01:46", "Bus 12, 01:23 to 01:53"] {
    expect tab.attribute(css("[aria-label='{label}'] rect"), "y") == "{14 * row}"
  }

  // Bus 12 now comes in just 8 minutes before the other two leave.
  tab.click("Bus 12")
  tab.click("Hold it 15 min")
  expect tab.attribute(css("[aria-label='Bus 12, 01:38 to 02:08'] rect"), "y") == "28"
}

test "the chart marks the whole hours, and the minute on the clock" with test_tabs {
  tab = open_tab("/")
  tab.click("Rest stops")
  expect tab.texts(css(".hour")).join(" ")
    == "22:00 23:00 00:00 01:00 02:00 03:00 04:00 05:00 06:00 07:00 08:00"

  // This is halfway through the night, which is drawn from 110 to 980.
  tab.type("Time", "313")
  expect tab.attribute(css("[aria-label='Rests at Itaguara'] .now"), "d") == "M545 0V66"
}

// Bus 12 is held, and then breaks down, which brings the end of the night forward.
fn open_a_night_cut_short(hold_count: Size) -> test_tabs.BrowserTab {
  tab = open_tab("/")
  holds = List.filled(hold_count, Event { minute: 10, change: :hold(11) })
  breakdown = Event { minute: 300, change: :break_down(11) }
  save_night(tab, Rehearsal { events: holds + [breakdown] })
  tab.click("Rest stops")
  tab
}

test "winding back to before a breakdown shows the rests that it cut off" with test_tabs {
  tab = open_a_night_cut_short(12)
  tab.type("Time", "299")
  block = css("[aria-label='Rests at Extrema'] [aria-label^='Bus 12,'] rect")
  expect tab.attribute(block, "x")?.to_float() is some(x) and x < 1000.0
}

test "at any minute, every rest on the road is drawn within the chart" with test_tabs {
  set_time_limit(120s)
  tab = open_a_night_cut_short(each(1, 40))
  for minute in [0, 10, 299, 300] {
    tab.type("Time", "{minute}")
    var drawn = 0
    for stop in 1..meeting_point {
      rests = "[aria-label='Rests at {route.name(stop)}']"
      for bus in tab.texts(css("{rests} .block")) {
        block = css("{rests} [aria-label^='Bus {bus},'] rect")
        expect tab.attribute(block, "x")?.to_float() is some(x)
          and tab.attribute(block, "width")?.to_float() is some(length)
          and 110.0 <= x < x + length <= 1000.0
        drawn += 1
      }
    }

    expect drawn == tab.count(css(".lane .rest"))
  }
}
