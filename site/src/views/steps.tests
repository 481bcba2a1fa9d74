// The steps that the page tests share.
import json
import test_tabs { BrowserTab, css }
import ../rules/rehearsal { Rehearsal }
import ../rules/samples { short_list }

// A time such as "08:20", as the sliders and the setup have it. The morning is the next day's.
pub fn time_of_day(time: Str) -> Int {
  hour = time[..2].to_int() else panic("{time} has no hour")
  minute = time[3..].to_int() else panic("{time} has no minute")
  (if hour <= 12 { hour + 24 } else { hour }) * 60 + minute
}

// A `move_` step needs the Set up form to be open. A `set_` step opens it, and applies it.

pub fn move_first_bus(tab: BrowserTab, time: Str) { tab.type("First bus", "{time_of_day(time)}") }

pub fn move_escort(tab: BrowserTab, time: Str) { tab.type("Escort", "{time_of_day(time)}") }

pub fn set_first_bus(tab: BrowserTab, time: Str) {
  apply_setup(tab, () => move_first_bus(tab, time))
}

pub fn set_escort(tab: BrowserTab, time: Str) { apply_setup(tab, () => move_escort(tab, time)) }

pub fn set_tickets(tab: BrowserTab, per_bus: Int) {
  apply_setup(tab, () => tab.type("Tickets", "{per_bus}"))
}

fn apply_setup(tab: BrowserTab, fill_in: fn()) {
  tab.click("Set up")
  fill_in()
  tab.click("Apply")
}

// The page hears this as another tab's change. It never writes the line break itself, so a test can
// tell from `saved_text` whether it has saved since.
pub fn save_night(tab: BrowserTab, night: Rehearsal) { save_text(tab, json.encode(night) + "\n") }

// This is for text that no Rehearsal would be written as.
pub fn save_text(tab: BrowserTab, text: Str) { tab.store(:local, "rehearsal", text) }

pub fn saved_text(tab: BrowserTab) -> Text? { tab.stored(:local, "rehearsal") }

pub fn paste_list(tab: BrowserTab, rows: Str) {
  tab.click("Set up")
  tab.type("Passenger list", rows)
}

pub fn apply_list(tab: BrowserTab, rows: Str) {
  paste_list(tab, rows)
  tab.click("Apply")
}

// The Set up form has to be open.
pub fn open_file(tab: BrowserTab, contents: [u8]) {
  tab.add_file("list.csv", "text/csv", contents)
  tab.type(css("input[type=file]"), "list.csv")
}

pub fn download_and_open(tab: BrowserTab) {
  tab.click("Passengers")
  tab.click("Download the list")
  file = tab.downloads()[0]
  expect file.name == "passengers.csv" and file.body.starts_with([0xef, 0xbb, 0xbf])
  tab.click("Set up")
  open_file(tab, file.body)
}

// `minute` counts from the first bus, so 60 is 22:40 unless the hours have been changed.
pub fn break_down(tab: BrowserTab, bus: Str, minute: Int) {
  tab.type("Time", "{minute}")
  tab.click(bus)
  tab.click("Break it down")
}

// With the escort at 08:20, the buses behind Bus 6 have the seats, but Bus 12 hasn't the time.
pub fn break_bus_6_before_a_later_escort(tab: BrowserTab) {
  set_escort(tab, "08:20")
  break_down(tab, "Bus 6", 60)
}

// Bus 8 is sent for the three of Conceição, at 22:40.
pub fn rescue_bus_1_of_the_short_list(tab: BrowserTab) {
  apply_list(tab, short_list)
  for bus in ["Bus 12", "Bus 1"] { break_down(tab, bus, 60) }
  tab.click("Send this rescue")
}

// `row` is the family's name and where it is now, such as "Silva, Bus 3". The ticket may be
// refused.
pub fn sell_ticket(tab: BrowserTab, row: Str, name: Str) {
  open_ticket_form(tab, row)
  submit_ticket(tab, name)
}

pub fn open_ticket_form(tab: BrowserTab, row: Str) {
  tab.click("Passengers")
  tab.click("Add a relative to {row}")
}

pub fn submit_ticket(tab: BrowserTab, name: Str) {
  tab.type("Name", name)
  tab.click("Add")
}

pub fn passenger_rows(tab: BrowserTab) -> List<Text> {
  tab.click("Passengers")
  tab.texts(css("[aria-label='Details'] td:not(:has(button))"))
    .chunks(5)
    .map(row => row.join(" | "))
}

pub const short_list_rows: List<Text> = [
  "Ana; a prima | Ana; a prima | 1 | Bus 4 | As booked",
  "Bruno | Bruno | 1 | Bus 2 | As booked",
  "Bruno | Bruno | 1 | Bus 5 | As booked",
  "Conceição | Ana, Davi, Elisa | 3 | Bus 1 | As booked",
  "Silva | Ana, Caio | 2 | Bus 3 | As booked",
]
