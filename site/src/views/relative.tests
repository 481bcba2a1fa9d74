import test_tabs { BrowserTab, css, open_tab, role, wait }
import ../rules/club
import ../rules/made_up
import ../rules/rehearsal { Event, Rehearsal }
import ../rules/rescue { Rescue, Transfer }
import ../rules/samples { short_list }
import ../rules/spreadsheet
import ./steps {
  apply_list, break_down, download_and_open, move_escort, open_ticket_form, passenger_rows,
  save_night, saved_text, sell_ticket, short_list_rows, submit_ticket,
}

with test_tabs

fn refusal(tab: BrowserTab) -> List<Text> { tab.texts(css("dialog [role=alert]")) }

fn clock(tab: BrowserTab) -> Text { tab.texts(css(".clock")).join("") }

test "a relative is counted everywhere, is one step for Undo, and outlasts a reload" {
  set_time_limit(120s)
  tab = open_tab("/")
  apply_list(tab, short_list)
  open_ticket_form(tab, "Silva, Bus 3")
  expect tab.is_focused("Name") and not tab.is_visible("Family name")
  submit_ticket(tab, " Rita ")
  rows: List<Text> = short_list_rows[..4] + ["Silva | Ana, Caio, Rita | 3 | Bus 3 | As booked"]
  expect passenger_rows(tab) == rows and tab.is_visible("9 of 9")
  expect tab.is_visible("Rita has joined the Silva family.")
  expect tab.is_visible("Head count at 21:40: 9 on buses and 0 at stops.")

  tab.click("Print bus sheets")
  expect tab.count(css(".box")) == 9
  expect tab.texts(css("[aria-label='Sheet for Bus 3'] .roll h4")) == ["Aboard · Head count: 3"]
  tab.click("Close")

  tab.click("Undo")
  expect passenger_rows(tab) == short_list_rows and tab.is_visible("8 of 8")
  tab.click("Redo")
  expect tab.is_visible("9 of 9")
  tab.reload()
  expect passenger_rows(tab) == rows
}

test "a lone fan is asked for a family name, which can't be blank or another family's" {
  set_time_limit(120s)
  tab = open_tab("/")
  apply_list(tab, short_list)
  sell_ticket(tab, "Bruno, Bus 5", "Rita")
  expect refusal(tab) == ["The family needs a name."] and tab.is_focused("Family name")
  tab.type("Family name", "SILVA")
  tab.click("Add")
  expect refusal(tab) == ["Another family is called Silva. Choose a different name."]
  expect tab.value("Name") == "Rita" and tab.value("Family name") == "SILVA"
  expect tab.is_visible("8 of 8")

  tab.type("Family name", "Lima")
  tab.click("Add")
  rows: List<Text> = [
    "Ana; a prima | Ana; a prima | 1 | Bus 4 | As booked",
    "Bruno | Bruno | 1 | Bus 2 | As booked",
    "Conceição | Ana, Davi, Elisa | 3 | Bus 1 | As booked",
    "Lima | Bruno, Rita | 2 | Bus 5 | As booked",
    "Silva | Ana, Caio | 2 | Bus 3 | As booked",
  ]
  expect passenger_rows(tab) == rows
  download_and_open(tab)
  expect tab.texts(css(".total strong")) == ["9 passengers"]
  tab.click("Apply")
  expect passenger_rows(tab) == rows
}

test "a blank name and Cancel change nothing, and a name may repeat" {
  set_time_limit(120s)
  tab = open_tab("/")
  apply_list(tab, short_list)
  saved = saved_text(tab)
  sell_ticket(tab, "Silva, Bus 3", "   ")
  expect refusal(tab) == ["The relative needs a name."] and tab.value("Name") == "   "
  expect tab.is_visible("8 of 8")
  tab.type("Name", "Ana")
  tab.click("Cancel")
  expect tab.is_visible("8 of 8") and saved_text(tab) == saved

  open_ticket_form(tab, "Silva, Bus 3")
  expect tab.value("Name") == "" and refusal(tab).is_empty()
  submit_ticket(tab, "Ana")
  expect passenger_rows(tab)[4] == "Silva | Ana, Caio, Ana | 3 | Bus 3 | As booked"

  // The refusal left no step between the ticket and the list.
  for _ in 0..2 { tab.click("Undo") }
  expect tab.is_visible("330 of 444")
}

test "the form pauses the clock" {
  tab = open_tab("/")
  apply_list(tab, short_list)
  tab.click("Slow")
  tab.click("Play")
  wait(1.1s)
  open_ticket_form(tab, "Silva, Bus 3")
  wait(3s)
  submit_ticket(tab, "Rita")
  wait(3s)
  expect clock(tab) == "21:44" and tab.is_visible("9 of 9")
}

fn find(tab: BrowserTab, family: Str) {
  tab.click("Passengers")
  tab.type(css("input[type=search]"), family)
  wait(1s)
}

test "a made-up family's relative keeps the clock and the later events, and makes the list hers" {
  set_time_limit(120s)
  tab = open_tab("/")
  tab.click("Stagger the rests")
  tab.type("Time", "120")
  tab.click("Bus 2")
  tab.click("Hold it 15 min")
  events = tab.texts(css(".entry"))
  tab.type("Time", "60")
  find(tab, "Machado Conceição")
  sell_ticket(tab, "Machado Conceição, Bus 6", "Rita")
  expect clock(tab) == "22:40" and not tab.has_text(css("body"), "Undo puts")
  expect not tab.has_text(css("body"), "dropped")

  tab.type("Time", "120")
  expect events.size == 2 and tab.texts(css(".entry")) == events
  expect tab.texts(css(".verdict dd"))[..2] == ["445 of 445", "07:10"]
  tab.click("Set up")
  expect tab.is_visible("Your list of 445 passengers is in use.")

  // New hours keep both the ticket and the night.
  move_escort(tab, "09:00")
  tab.click("Apply")
  expect tab.is_visible("445 of 445") and tab.texts(css(".entry")) == events
  tab.click("Undo")
  tab.click("Start over")
  expect tab.is_visible("330 of 445") and tab.has_text(css("body"), "dropped")

  for _ in 0..2 { tab.click("Undo") }
  expect clock(tab) == "22:40" and tab.texts(css(".entry")) == events
  tab.click("Set up")
  expect tab.value("Tickets") == "37"
}

test "a relative is rescued with the family, and is downloaded on the booked bus" {
  set_time_limit(120s)
  tab = open_tab("/")
  apply_list(tab, short_list)
  break_down(tab, "Bus 1", 60)
  tab.click("Send this rescue")
  expect tab.texts(css(".ride")) == ["Bus 8 takes 3 at km 71, by 23:12"]
  sell_ticket(tab, "Conceição, Bus 1", "Rita")
  expect tab.texts(css(".ride")) == ["Bus 8 takes 4 at km 71, by 23:12"]
  expect tab.is_visible("9 of 9")

  four = "Conceição | Ana, Davi, Elisa, Rita | 4"
  tab.type("Time", "0")
  expect passenger_rows(tab)[3] == "{four} | Bus 1 | As booked"
  tab.type("Time", "180")
  expect passenger_rows(tab)[3] == "{four} | Bus 8 | Moved from Bus 1"
  tab.click("Download the list")
  expect spreadsheet.read(tab.downloads()[0].body.utf8_lossy())[2]
    == club.Booking { surname: "Conceição", members: ["Ana", "Davi", "Elisa", "Rita"], bus: 0 }
}

test "a full bus is refused, and the made-up passengers stay made up" {
  set_time_limit(120s)
  tab = open_tab("/")
  save_night(tab, Rehearsal { setup: club.Setup { fans_per_bus: 44 } })
  saved = saved_text(tab)
  family = made_up.families(44)[0].surname
  find(tab, family)
  sell_ticket(tab, "{family}, Bus 1", "Rita")
  expect refusal(tab) == ["Bus 1 is full: all 44 of its seats are booked."]
  expect tab.value("Name") == "Rita" and tab.is_disabled("Undo")
  expect saved_text(tab) == saved
}

test "a ticket that would overfill a later rescue is refused" {
  set_time_limit(120s)
  tab = open_tab("/")

  // Bus 8 has just the two seats that the Silvas need.
  rows = "name,family,bus\nAna,Silva,1\nCaio,Silva,1\n" + "Bia,Dias,8\n".repeat(42)
  sent = Rescue { transfers: [Transfer { family: 0, bus: 7 }] }
  save_night(tab, Rehearsal {
    setup: club.Setup { own_list: spreadsheet.read(rows) },
    events: [
      Event { minute: 60, change: :break_down(0) },
      Event { minute: 60, change: :rescue(sent) },
    ],
  })

  tab.type("Time", "60")
  expect tab.texts(css(".ride")) == ["Bus 8 takes 2 at km 71, by 23:12"]
  tab.type("Time", "0")
  saved = saved_text(tab)
  for row in ["Silva, Bus 1", "Dias, Bus 8"] {
    sell_ticket(tab, row, "Rita")
    expect refusal(tab) == [
      "The rescue sent at 22:40 fills Bus 8, so one more passenger would leave somebody stranded.",
    ]
    expect tab.value("Name") == "Rita" and saved_text(tab) == saved
    tab.click("Cancel")
  }
}

test "two tabs can each sell a ticket, and keep the other's events" {
  set_time_limit(120s)
  (first, second) = (open_tab("/"), open_tab("/"))
  apply_list(first, short_list)
  open_ticket_form(first, "Silva, Bus 3")
  second.click("Hold it 15 min")
  sell_ticket(second, "Conceição, Bus 1", "Rui")
  submit_ticket(first, "Rita")
  expect second.is_visible("10 of 10") and second.count(css(".entry")) == 1
}

test "a form that was left open doesn't add to the family that another tab has put in its place" {
  set_time_limit(120s)
  (first, second) = (open_tab("/"), open_tab("/"))
  apply_list(first, short_list)
  open_ticket_form(first, each("Silva, Bus 3", "Conceição, Bus 1"))
  apply_list(second, "name,family\nBia,Dias")
  submit_ticket(first, "Rita")
  expect refusal(first) == ["Another tab has changed this family. Cancel, and choose it again."]
  expect first.value("Name") == "Rita" and second.is_visible("1 of 1")
}
