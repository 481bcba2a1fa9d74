import test_tabs { BrowserTab, css, open_tab, wait }
import ../rules/samples { short_list }
import ./steps {
  apply_list, move_escort, open_file, passenger_rows, paste_list, saved_text, sell_ticket,
  set_escort, short_list_rows,
}

with test_tabs

const one_dropped = "1 event was dropped. Undo brings it back until the page is reloaded."

fn faults(tab: BrowserTab) -> List<Text> { tab.texts(css(".faults li")) }

fn loads(tab: BrowserTab) -> Text { tab.texts(css(".loads dd")).join(" ") }

test "a pasted list shows its loads, and once applied outlasts a reload, Start over and new hours" {
  set_time_limit(120s)
  tab = open_tab("/")
  paste_list(tab, short_list)
  expect tab.texts(css(".total strong")) == ["8 passengers"]
  expect loads(tab) == "3 1 2 1 1 0 0 0 0 0 0 0" and tab.is_visible("330 of 444")
  tab.click("Apply")
  expect passenger_rows(tab) == short_list_rows

  tab.click("Hold it 15 min")
  set_escort(tab, "09:00")
  expect tab.count(css(".entry")) == 1
  tab.click("Start over")
  tab.reload()
  expect passenger_rows(tab) == short_list_rows and tab.is_visible("8 of 8")
}

test "a faulty list changes nothing, and a sound one in its place can be undone" {
  faulty = "name,family,bus\nAna,Silva,1\n,Costa,2\nCaio,Silva,2\nDavi,,13"
  tab = open_tab("/")
  tab.click("Bus 6")
  tab.click("Hold it 15 min")
  before = saved_text(tab)
  paste_list(tab, faulty)
  expect faults(tab) == [
    "Row 3 has no name.",
    "Row 4 puts Silva on a second bus. An earlier row has them on Bus 1.",
    "Row 5 has no such bus: “13”. A bus is 1 to 12, or blank.",
  ]
  expect tab.is_disabled("Apply") and tab.value("Passenger list") == faulty
  expect saved_text(tab) == before and tab.has_text(css(".verdict"), "of 444")

  tab.type("Passenger list", short_list)
  tab.click("Apply")
  expect tab.is_visible(one_dropped) and tab.is_visible("8 of 8")
  tab.click("Undo")
  expect tab.has_text(css(".verdict"), "of 444")
  expect tab.texts(css(".entry")) == ["21:40 Bus 6 held 15 min"]
}

// Headings, and rows that are misread.

test "headings without their accents keep a family together, on its bus" {
  tab = open_tab("/")
  paste_list(tab, "Nome;FAMILIA;Onibus\nAna;Silva;3\nCaio;Silva;\nBia;Silva;")
  expect tab.texts(css(".total"))
    == ["3 passengers in 1 family. Applying the list starts the night over."]
  expect loads(tab) == "0 0 3 0 0 0 0 0 0 0 0 0"
}

test "a comma in the name's heading doesn't hide the other columns" {
  tab = open_tab("/")
  paste_list(tab, "Nome, apelido;Família;Ônibus\nAna, Aninha;Silva;3\nCaio, Cacá;Silva;3")
  expect faults(tab) == ["The first row has no column called name or nome."]
}

test "ditto marks are refused at the row where they start" {
  set_time_limit(120s)
  dittos =
    "Nome\tTelefone\tFamília\nAna\t9999\tSilva\nCaio\t\"\tSilva\nBia\t\"\tSilva\nDavi\t8888\tLima"
  tab = open_tab("/")
  paste_list(tab, each(dittos, "Nome\tFamília\nAna\tSilva\nCaio\t\"\nBia\t\"\nDavi\tLima"))
  expect faults(tab) == [
    "Row 3 has a cell that runs over several lines. Look for a stray quote, such as a ditto mark.",
  ]
  expect tab.is_disabled("Apply")
  tab.type("Passenger list", dittos.replace("\"", "9999"))
  expect tab.has_text(css(".total"), "4 passengers in 2 families.") and not tab.is_disabled("Apply")
}

test "an address may have two lines" {
  tab = open_tab("/")
  paste_list(tab, "Nome;Endereço;Família\nAna;\"Rua A, 10\nBelo Horizonte\";Silva\nCaio;;Silva")
  expect tab.has_text(css(".total"), "2 passengers in 1 family.")
}

test "a row with more cells than headings is refused, until its address is in quotes" {
  tab = open_tab("/")
  paste_list(tab, "Nome,Endereço,Família\nAna,Rua A, 10,Silva\nCaio,Rua B, 10,Dias")
  advice =
    "has more cells than there are headings. A cell with a comma or a semicolon may need quotes."
  expect faults(tab) == ["Row 2 {advice}", "Row 3 {advice}"] and tab.is_disabled("Apply")
  tab.type(
    "Passenger list",
    "Nome,Endereço,Família\nAna,\"Rua A, 10\",Silva\nCaio,\"Rua B, 10\",Dias",
  )
  expect tab.has_text(css(".total"), "2 passengers in 2 families.")
}

test "a row with tabs is refused under a list with semicolons" {
  tab = open_tab("/")
  paste_list(tab, "Nome;Família;Ônibus\nAna;Silva;3\nCaio;Silva;3\nRita\tSilva\t3")
  expect faults(tab)
    == ["Row 4 has a tab inside its name. Separate its cells as the first row does."]
  expect tab.is_disabled("Apply")
}

test "a row may have blanks beyond the headings, and a list of one column keeps its punctuation" {
  set_time_limit(120s)
  tab = open_tab("/")
  paste_list(tab, "Nome;Família\nAna;Silva;;\nBruno")
  expect tab.has_text(css(".total"), "2 passengers in 2 families.")
  tab.type("Passenger list", "Nome\nSilva, Ana\nCaio; o primo")
  tab.click("Apply")
  expect passenger_rows(tab) == [
    "Caio; o primo | Caio; o primo | 1 | Bus 2 | As booked",
    "Silva, Ana | Silva, Ana | 1 | Bus 1 | As booked",
  ]
}

test "a repeated heading and a footer each get a seat, unless they have another fault" {
  tab = open_tab("/")
  paste_list(tab, "Nome;Família\nAna;Silva\nNome;Família\nTotal: 1;")
  expect tab.has_text(css(".total"), "3 passengers in 3 families.")
    and tab.is_visible("3 passengers")
  tab.type("Passenger list", "Nome;Família;Ônibus\nAna;Silva;3\nNome;Família;Ônibus")
  expect faults(tab) == ["Row 3 has no such bus: “Ônibus”. A bus is 1 to 12, or blank."]
}

// Files.

fn families_of_five(count: Int) -> Text {
  "name,family\n" + List.filled_by(count * 5, fan => "Fan {fan},F{fan / 5 + 1}\n").join("")
}

test "a file can fill every seat" {
  set_time_limit(120s)
  tab = open_tab("/")
  tab.click("Set up")
  open_file(tab, families_of_five(96) + "Lone fan,\n".repeat(48))
  expect tab.texts(css(".loads dd")) == List<Text>.filled(12, "44")
  tab.click("Apply")
  expect tab.is_visible("396 of 528")
  for family in ["F1", "F13"] {
    expect tab.count(css(".seat.booked[data-tip='{family} family']")) == 5
  }
}

test "a file that's refused says why, and can't be applied" {
  set_time_limit(120s)
  tab = open_tab("/")
  tab.click("Set up")
  files: List<(Text, Text)> = [
    (families_of_five(97), "No bus has 5 seats left for the F97 family."),
    ("name,bus\n" + "Ana,2\n".repeat(45), "Bus 2 has 45 booked, and seats 44."),
    ("name\n" + "Ana\n".repeat(529), "The list has 529 passengers, and the buses seat 528."),
    ("name,bus\n", "The list has no passengers."),
    ("", "list.csv is empty, so it has no passengers."),
    ("Ana,Silva,1", "The first row has no column called name or nome."),
    (
      "name\n\"Ana\nBia",
      "Row 2 has a stray quote or line break, so it and the rows after it can't be read.",
    ),
  ]
  for (contents, fault) in files {
    open_file(tab, contents)
    expect faults(tab) == [fault] and tab.is_disabled("Apply")
  }

  tab.click("Clear")
  tab.click("Apply")
  expect tab.is_visible("330 of 444") and tab.is_disabled("Undo")
}

test "a file that isn't UTF-8 is refused, and leaves what she had pasted" {
  tab = open_tab("/")
  paste_list(tab, "name\nAna")
  open_file(tab, concat(["nome\nJo", [u8(0xe3)], "o"]))
  expect faults(tab) == [
    "list.csv couldn't be read as UTF-8 text. Open it in your spreadsheet, and paste its rows here.",
  ]
  expect tab.is_disabled("Apply") and tab.value("Passenger list") == "name\nAna"
  tab.type("Passenger list", "nome\nJoão")
  expect faults(tab).is_empty() and loads(tab) == "1 0 0 0 0 0 0 0 0 0 0 0"
}

// Changing from one list to another.

test "the list that's in use starts the night over if it's loaded again" {
  tab = open_tab("/")
  apply_list(tab, short_list)
  tab.type("Time", "60")
  tab.click("Hold it 15 min")
  apply_list(tab, short_list)
  expect tab.is_visible(one_dropped) and tab.texts(css(".clock")) == ["21:40"]
}

test "Use made-up passengers takes the slider's place, and switches back once it's applied" {
  set_time_limit(120s)
  tab = open_tab("/")
  apply_list(tab, short_list)
  tab.type("Time", "60")
  tab.click("Hold it 15 min")
  for button in ["Cancel", "Apply"] {
    expect tab.is_visible("8 of 8")
    tab.click("Set up")
    expect tab.count(css("#tickets")) == 0
    tab.click("Use made-up passengers")
    expect tab.is_focused("Tickets") and not tab.is_visible("Use made-up passengers")
    tab.click(button)
  }

  expect tab.is_visible("330 of 444") and tab.is_visible(one_dropped)
  expect tab.texts(css(".clock")) == ["21:40"]
  tab.click("Undo")
  expect tab.is_visible("8 of 8") and tab.count(css(".entry")) == 1
}

test "a form that was left open keeps the list that another tab has loaded, and its night" {
  set_time_limit(120s)
  (first, second) = (open_tab("/"), open_tab("/"))
  first.click("Set up")
  first.type("Tickets", "40")
  apply_list(second, short_list)
  second.click("Hold it 15 min")
  move_escort(first, "09:00")
  first.click("Apply")
  expect second.is_visible("8 of 8") and second.count(css(".entry")) == 1
}

// The passengers that a new list lacks.

fn missing(tab: BrowserTab) -> List<Text> { tab.texts(css(".missing :is(p, li)")) }

test "the preview names the passengers that a list would drop, and she can still apply it" {
  set_time_limit(120s)
  one_bruno = "Nome;Família\nAna;Silva\nCaio;Silva\nBruno;"
  rows = "{one_bruno}\nBruno;"
  tab = open_tab("/")
  apply_list(tab, rows)
  sell_ticket(tab, "Silva, Bus 1", "Rita")
  paste_list(tab, rows)
  expect missing(tab)
    == ["1 passenger is missing from this list, and would lose their seat:", "Rita, of Silva"]
  tab.type("Passenger list", one_bruno)
  expect missing(tab) == [
    "2 passengers are missing from this list, and would lose their seats:",
    "Rita, of Silva",
    "Bruno",
  ]
  tab.type("Passenger list", "{rows}\nRITA;silva")
  expect not tab.screen().contains("missing") and tab.is_visible("5 passengers")

  tab.type("Passenger list", rows)
  tab.click("Apply")
  expect tab.is_visible("4 of 4")
  tab.click("Undo")
  expect passenger_rows(tab).has("Silva | Ana, Caio, Rita | 3 | Bus 1 | As booked")
}

test "ten of the missing are named, and the rest are counted" {
  set_time_limit(120s)
  tab = open_tab("/")
  apply_list(tab, families_of_five(3))
  ten: List<Text> = List.filled_by(10, fan => "Fan {fan + 5}, of F{fan / 5 + 2}")
  paste_list(tab, families_of_five(1))
  expect missing(tab)[1..] == ten
  tab.type("Passenger list", families_of_five(1).replace("Fan 4,F1", "Fan 4,F2"))
  expect missing(tab)
    == [
      "11 passengers are missing from this list, and would lose their seats. The first 10 are:",
      "Fan 4, of F1",
    ] + ten[..9]
}

test "nobody is missing from the made-up passengers, until a late ticket in any tab makes them hers" {
  set_time_limit(120s)
  (first, second) = (open_tab("/"), open_tab("/"))
  paste_list(first, short_list)
  expect not first.screen().contains("missing")
  sell_ticket(second, "Araújo Martins, Bus 4", "Rita")
  expect missing(first)[0].starts_with("445 passengers are missing")

  // Her list is in use until she applies another.
  first.click("Use made-up passengers")
  first.type("Passenger list", short_list)
  expect missing(first)[0].starts_with("445 passengers are missing")
  first.type("Passenger list", "name,bus\nAna,13")
  expect not first.screen().contains("missing")
}

// The form's layout.

test "the loads and Apply show without scrolling, on a small laptop" {
  tab = open_tab("/")
  tab.resize(1280, 720)
  paste_list(tab, short_list)
  button = tab.bounding_box("Apply")
  expect button.y + button.height < 720.0
}

test "Apply shows without scrolling under ten missing passengers, on a small laptop" {
  set_time_limit(120s)
  tab = open_tab("/")
  tab.resize(1280, 720)
  apply_list(
    tab,
    "name;family\n" + "Maria Aparecida dos Santos;Albuquerque Nascimento\n".repeat(12),
  )
  paste_list(tab, short_list)
  button = tab.bounding_box("Apply")
  expect missing(tab).size == 11 and button.y + button.height < 720.0
}
