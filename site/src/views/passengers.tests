import test_tabs { BrowserTab, css, open_tab, role, wait }
import ../rules/club
import ../rules/made_up
import ../rules/rehearsal { Rehearsal }
import ../rules/samples
import ../rules/spreadsheet
import ./steps {
  break_down, download_and_open, passenger_rows, rescue_bus_1_of_the_short_list, save_night,
  short_list_rows,
}

test "a family can be followed from its bus, to a stop, to another bus" with test_tabs {
  booking =
    made_up.families(37).first_where(first => first.members.size > 2) else panic("no family")
  tab = open_tab("/")
  tab.click("Passengers")
  tab.type(css("input[type=search]"), "{booking.surname} {booking.members.join(" ")}")
  wait(1s)
  who: List<Text> = [booking.surname, booking.members.join(", "), "{booking.members.size}"]
  expect tab.texts(css("td")) == who + ["Bus 1", "As booked", "Add a relative"]

  break_down(tab, "Bus 1", 190)
  expect tab.texts(css("td")) == who + ["Perdões stop", "Stranded", "Add a relative"]
  expect tab.is_visible("Head count at 00:50: 408 on buses and 36 at stops.")

  tab.click("Use only relief buses")
  tab.click("Send this rescue")
  expect tab.texts(css("td")) == who + ["Perdões stop", "Waiting for Bus 13", "Add a relative"]

  tab.type("Time", "{190 + 45 + 8}")
  expect tab.texts(css("td")) == who + ["Bus 13", "Moved from Bus 1", "Add a relative"]
  expect tab.is_visible("Head count at 01:43: 444 on buses and 0 at stops.")
}

test "lone fans are listed under their own names, even if they share one" with test_tabs {
  tab = open_tab("/")
  setup = club.Setup { own_list: spreadsheet.read(samples.short_list) }
  save_night(tab, Rehearsal { setup })
  expect passenger_rows(tab) == short_list_rows
}

test "the download has the buses as booked, even after a rescue" with test_tabs {
  tab = open_tab("/")
  rescue_bus_1_of_the_short_list(tab)
  tab.type("Time", "180")
  expect passenger_rows(tab).has("Conceição | Ana, Davi, Elisa | 3 | Bus 8 | Moved from Bus 1")
  download_and_open(tab)
  expect tab.texts(css(".total strong")) == ["8 passengers"]
  tab.click("Apply")
  expect passenger_rows(tab) == short_list_rows
}

test "the made-up passengers can be downloaded and loaded" with test_tabs {
  tab = open_tab("/")
  rows = passenger_rows(tab)
  download_and_open(tab)
  expect tab.has_text(css(".total"), "444 passengers in 153 families.")
  tab.click("Apply")
  expect tab.is_visible("330 of 444") and passenger_rows(tab) == rows
}
