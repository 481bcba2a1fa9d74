import test_tabs { BrowserTab, css, open_tab, role, wait }
import ../rules/samples { short_list }
import ./steps { apply_list, break_down, passenger_rows, short_list_rows }

with test_tabs

// `row` is the family's name and where it is now.
fn open_form(tab: BrowserTab, row: Str) {
  tab.click("Passengers")
  tab.click("Add a relative to {row}")
}

fn add(tab: BrowserTab, name: Str) {
  tab.type("Name", name)
  tab.click("Add")
}

fn refusal(tab: BrowserTab) -> List<Text> { tab.texts(css("dialog [role=alert]")) }

fn clock(tab: BrowserTab) -> Text { tab.texts(css(".clock")).join("") }

test "a relative is counted everywhere, is one step for Undo, and outlasts a reload" {
  set_time_limit(120s)
  tab = open_tab("/")
  apply_list(tab, short_list)
  open_form(tab, "Silva, Bus 3")
  expect tab.is_focused("Name") and not tab.is_visible("Family name")
  add(tab, " Rita ")
  rows: List<Text> = short_list_rows[..4] + ["Silva | Ana, Caio, Rita | 3 | Bus 3 | As booked"]
  expect passenger_rows(tab) == rows and tab.is_visible("9 of 9")
  expect tab.is_visible("Rita has joined the Silva family.")
  expect tab.is_visible("Head count at 21:40: 9 on buses and 0 at stops.")

  tab.click("Print bus sheets")
  expect tab.count(css(".box")) == 9
  expect tab.texts(css("[aria-label='Sheet for Bus 3'] .roll h4")) == ["Aboard · Head count: 3"]
  tab.click("Close")

  tab.click("Undo")
  expect passenger_rows(tab) == short_list_rows and tab.is_visible("8 of 8")
  tab.click("Redo")
  expect tab.is_visible("9 of 9")
  tab.reload()
  expect passenger_rows(tab) == rows
}

test "a lone fan is asked for a family name, which can't be blank or another family's" {
  set_time_limit(120s)
  tab = open_tab("/")
  apply_list(tab, short_list)
  open_form(tab, "Bruno, Bus 5")
  add(tab, "Rita")
  expect refusal(tab) == ["The family needs a name."] and tab.is_focused("Family name")
  tab.type("Family name", "SILVA")
  tab.click("Add")
  expect refusal(tab) == ["Another family is called Silva. Choose a different name."]
  expect tab.value("Name") == "Rita" and tab.value("Family name") == "SILVA"
  expect tab.is_visible("8 of 8")

  tab.type("Family name", "Lima")
  tab.click("Add")
  rows: List<Text> = [
    "Ana; a prima | Ana; a prima | 1 | Bus 4 | As booked",
    "Bruno | Bruno | 1 | Bus 2 | As booked",
    "Conceição | Ana, Davi, Elisa | 3 | Bus 1 | As booked",
    "Lima | Bruno, Rita | 2 | Bus 5 | As booked",
    "Silva | Ana, Caio | 2 | Bus 3 | As booked",
  ]
  expect passenger_rows(tab) == rows
  steps.download_and_open(tab)
  expect tab.texts(css(".total strong")) == ["9 passengers"]
  tab.click("Apply")
  expect passenger_rows(tab) == rows
}

test "a blank name and Cancel change nothing, and a name may repeat" {
  set_time_limit(120s)
  tab = open_tab("/")
  apply_list(tab, short_list)
  saved = tab.stored(:local, "rehearsal")
  open_form(tab, "Silva, Bus 3")
  add(tab, "   ")
  expect refusal(tab) == ["The relative needs a name."] and tab.value("Name") == "   "
  expect tab.is_visible("8 of 8")
  tab.type("Name", "Ana")
  tab.click("Cancel")
  expect tab.is_visible("8 of 8") and tab.stored(:local, "rehearsal") == saved

  open_form(tab, "Silva, Bus 3")
  expect tab.value("Name") == "" and refusal(tab).is_empty()
  add(tab, "Ana")
  expect passenger_rows(tab)[4] == "Silva | Ana, Caio, Ana | 3 | Bus 3 | As booked"

  // The refusal left no step between the ticket and the list.
  for _ in 0..2 { tab.click("Undo") }
  expect tab.is_visible("330 of 444")
}

test "the form pauses the clock" {
  tab = open_tab("/")
  apply_list(tab, short_list)
  tab.click("Slow")
  tab.click("Play")
  wait(1.1s)
  open_form(tab, "Silva, Bus 3")
  wait(3s)
  add(tab, "Rita")
  wait(3s)
  expect clock(tab) == "21:44" and tab.is_visible("9 of 9")
}
