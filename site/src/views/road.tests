import test_tabs { css, open_tab }
import ./steps { break_down }

with test_tabs

// The whole part of the number that follows a letter in an SVG path.
fn x_after(letter: u8, path: Text?) -> Int? { (try (try path).cut(letter).1).cut('.').0.to_int() }

test "the two ends of the road have the first bus's hour and the escort's" {
  expect open_tab("/").texts(css(".caption")) == ["First bus 21:40", "Escort 08:00"]
}

test "a pickup is drawn where the fans are, until its bus breaks down" {
  tab = open_tab("/")
  break_down(tab, "Bus 1", 60)

  // Bus 4 is at km 62, and the fans at km 71. The road is drawn from 70, at 1.65 to the kilometer.
  offered = tab.attribute(css("[aria-label='Bus 4'] .offered"), "d")
  expect x_after('M', offered) == 172 and x_after('H', offered) == 187

  tab.click("Send this rescue")
  call = css("[aria-label='Bus 4'] .call")
  expect x_after('M', tab.attribute(call, "d")) == 187
  break_down(tab, "Bus 4", 60)
  expect tab.count(call) == 0
}

test "a bus that breaks down in a bay frees it for the next one in" {
  tab = open_tab("/")

  // Buses 1 to 3 have the bays of Perdões, Bus 4 has overflowed, and Bus 5 is due at minute 192.
  break_down(tab, "Bus 1", 190)
  expect tab.is_visible(css("[aria-label='Perdões: 2 of 3 bays taken']"))
  tab.type("Time", "192")
  tab.click("Bus 5")
  expect tab.is_visible("Resting at Perdões, 30 min to go")
}

test "at 1280 wide, each bus's number is large, and clear of its windows" {
  tab = open_tab("/")
  tab.resize(1280, 800)
  bodies = tab.bounding_boxes(css(".coach .body"))
  windows = tab.bounding_boxes(css(".coach .windows"))
  numbers = tab.bounding_boxes(css(".coach text"))
  expect numbers.size == 12
  for bus, number in numbers {
    // That's a line of 12 px text.
    expect number.height >= 13.0
    expect bodies[bus].x <= number.x and number.x + number.width <= windows[bus].x
  }
}
