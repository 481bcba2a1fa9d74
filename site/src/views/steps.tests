// What the page tests do to load a list, and to read one back.
import test_tabs { BrowserTab, css }
import ../rules/samples { short_list }

pub fn paste_list(tab: BrowserTab, rows: Str) {
  tab.click("Set up")
  tab.type("Passenger list", rows)
}

pub fn apply_list(tab: BrowserTab, rows: Str) {
  paste_list(tab, rows)
  tab.click("Apply")
}

// The Set up form has to be open.
pub fn open_file(tab: BrowserTab, contents: [u8]) {
  tab.add_file("list.csv", "text/csv", contents)
  tab.type(css("input[type=file]"), "list.csv")
}

pub fn download_and_open(tab: BrowserTab) {
  tab.click("Passengers")
  tab.click("Download the list")
  file = tab.downloads()[0]
  expect file.name == "passengers.csv" and file.body.starts_with([0xef, 0xbb, 0xbf])
  tab.click("Set up")
  open_file(tab, file.body)
}

pub fn break_down(tab: BrowserTab, bus: Str, minute: Int) {
  tab.type("Time", "{minute}")
  tab.click(bus)
  tab.click("Break it down")
}

// Bus 8 is sent for the three of Conceição, at 22:40.
pub fn rescue_bus_1_of_the_short_list(tab: BrowserTab) {
  apply_list(tab, short_list)
  for bus in ["Bus 12", "Bus 1"] { break_down(tab, bus, 60) }
  tab.click("Send this rescue")
}

pub fn passenger_rows(tab: BrowserTab) -> List<Text> {
  tab.click("Passengers")
  tab.texts(css("[aria-label='Details'] td:not(:has(button))"))
    .chunks(5)
    .map(row => row.join(" | "))
}

pub const short_list_rows: List<Text> = [
  "Ana; a prima | Ana; a prima | 1 | Bus 4 | As booked",
  "Bruno | Bruno | 1 | Bus 2 | As booked",
  "Bruno | Bruno | 1 | Bus 5 | As booked",
  "Conceição | Ana, Davi, Elisa | 3 | Bus 1 | As booked",
  "Silva | Ana, Caio | 2 | Bus 3 | As booked",
]
