import test_tabs { css, open_tab, wait }
import ./rules/rehearsal { Event, Rehearsal }
import ./rules/stagger { Orders }
import ./views/steps { break_down, paste_list, save_night, save_text }

with test_tabs

test "the README's example runs as shown" {
  set_time_limit(120s)
  rows = """
    Name;Family;Bus
    Ana;Silva;6
    Caio;Silva;
    Davi;Lima;2
    Elisa;Lima;
    Rui;Lima;
    Bruno;;7
    """
  forecast = css(".summary h2, .verdict dd")
  tab = open_tab("/")
  paste_list(tab, rows)
  expect tab.texts(css(".total"))[0].starts_with("6 passengers in 3 families.")
  tab.click("Apply")
  expect tab.texts(forecast)
    == ["2 buses will miss the 08:00 escort", "3 of 6", "08:06", "1 h 38", "13"]

  tab.click("Stagger the rests")
  expect tab.is_visible("Overflows: 13 before, 0 now. The slowest buses now leave first.")
  expect tab.texts(forecast)[1..] == ["6 of 6", "06:57", "2 min", "0"]

  break_down(tab, "Bus 6", 60)
  expect tab.is_visible("2 fans are stranded")
  expect tab.texts(css(".result, .ride")) == [
    "Everyone makes the escort. The last bus is in at 07:08.",
    "Bus 10 takes 2 at km 62, by 22:51",
  ]
  tab.click("Send this rescue")
  expect tab.is_visible("Help is on the way") and tab.is_visible("6 of 6")

  tab.click("Print bus sheets")
  expect (tab.count(css(".sheet")), tab.count(css(".box"))) == (12, 6)
  expect tab.texts(css("[aria-label='Sheet for Bus 6'] .ending")) == ["Broke down at km 62."]
  expect tab.texts(css("[aria-label='Sheet for Bus 10'] .call"))
    == ["Pick up 2 at km 62, by 22:51: Silva family (2)"]
}

test "the clock runs at the chosen pace, and pauses" {
  tab = open_tab("/")
  expect tab.texts(css(".clock")) == ["21:40"]
  tab.click("Slow")
  tab.click("Play")
  wait(5.1s)
  tab.click("Pause")
  wait(5s)
  expect tab.texts(css(".clock")) == ["22:00"]
}

test "the night plays to its end, and then from the top" {
  tab = open_tab("/")
  tab.set_frame_rate(4)
  tab.click("Fast")
  tab.click("Play")
  wait(20s)
  expect tab.count(css(".coach.arrived")) == 12
  tab.click("Play")
  expect tab.texts(css(".clock")) == ["21:40"]
}

test "a bus is drawn as far along as it has driven" {
  tab = open_tab("/")

  // Bus 7 leaves at minute 18, takes 82 to Itaguara at km 95, and does 35 km in the next 30. The
  // road is drawn from 70, at 1.65 to the kilometer.
  tab.type("Time", "130")
  expect tab.attribute(css("[aria-label='Bus 7'] .coach"), "style") == "translate: 284.5px;"

  // Extrema, km 480.
  expect tab.attribute(css("[aria-label='Bus 1'] .rest.overflow"), "cx") == "862"
}

test "left to themselves, all twelve buses crowd into Perdões" {
  tab = open_tab("/")

  // The first three are in by minute 188, and by 209 so are buses 4 to 9, apart from slow Bus 8.
  tab.type("Time", "209")
  expect tab.is_visible(css("[aria-label='Perdões: 3 of 3 bays taken']"))
  expect tab.count(css(".bay.taken")) == 3
  expect tab.texts(css(".overflow-count")) == ["+5 overflow"]
}

test "on a phone, the page fits and the road follows the selected bus" {
  tab = open_tab("/")
  tab.resize(390, 800)
  tab.type("Time", "400")
  wait(1s)
  expect not tab.overflows_horizontally(css("html"))
  expect 0.0 < tab.bounding_box(css("[aria-label^='Pouso Alegre:']")).x < 390.0
}

test "the keys wind the clock and pick a bus, except in a search field" {
  tab = open_tab("/")
  for key in ["j", "l", "l", "j", "n"] { tab.press(key) }
  expect tab.texts(css(".clock")) == ["21:50"] and tab.is_visible("39 aboard, 5 spare")
  tab.click("Passengers")
  tab.press_in(css("input[type=search]"), "l")
  expect tab.texts(css(".clock")) == ["21:50"]
}

test "a saved rehearsal that can't be read gives way to a fresh one" {
  tab = open_tab("/")
  save_text(tab, each("nonsense", `{"setup":{"fans_per_bus":99}}`))
  tab.reload()
  expect tab.is_visible("330 of 444")
}

test "she's told that her saved night couldn't be read, before a change replaces it" {
  tab = open_tab("/")
  save_text(tab, `{"events":[{"minute":0,"chan`)
  tab.reload()
  expect tab.texts(css(".unreadable")) == [
    "Your saved rehearsal couldn't be opened, so this is a fresh one. Any change will replace it.",
  ]
  tab.click("Hold it 15 min")
  expect tab.count(css(".unreadable")) == 0
}

test "whatever is saved, the page either shows it or says that it can't" {
  set_time_limit(120s)
  (early, late) = (`{"minute":5,"change":{"hold":0}}`, `{"minute":9,"change":{"hold":1}}`)
  events: List<Text> = each(
    [early, late],
    [late, early],
    [early, `{"minute":9,"change":{"from_a_later_version":1}}`],
    [early, `{"minute":99999,"change":{"hold":1}}`],
    List<Text>.filled(501, early),
  )

  // It comes from another tab first, and is then read afresh.
  tab = open_tab("/")
  expect tab.count(css(".unreadable")) == 0
  save_text(tab, `{"events":[` + events.join(",") + "]}")
  for _ in 0..2 {
    expect (tab.count(css(".entry")), tab.count(css(".unreadable"))) is (2, 0) | (0, 1)
    tab.reload()
  }
}

test "a saved order to wait for 190 years doesn't hang the page" {
  tab = open_tab("/")
  orders = Orders { bus: 0, leaves_in: 100000000, rests: [] }
  save_night(tab, Rehearsal { events: [Event { minute: 0, change: :stagger([orders]) }] })
  tab.reload()
  expect tab.is_visible("330 of 444") and tab.count(css(".entry")) == 0
}

test "a full night refuses another change, and still opens" {
  set_time_limit(120s)
  tab = open_tab("/")
  save_night(tab, Rehearsal { events: List.filled(500, Event { minute: 0, change: :hold(0) }) })
  tab.click("Hold it 15 min")
  expect tab.is_visible("A night can have at most 500 changes and 50 relief buses.")
  expect tab.is_disabled("Undo")
  tab.reload()
  expect tab.is_visible("Held up at Belo Horizonte, 125 h 00 to go")
}

test "the page survives being used at random" {
  set_time_limit(120s)
  open_tab("/").run_random_steps(60)
}

test "Redo stops the clock at the breakdown, while the buses behind can still help" {
  tab = open_tab("/")
  break_down(tab, "Bus 6", 60)
  tab.click("Undo")
  tab.click("Play")
  wait(1s)
  tab.click("Redo")
  wait(3s)
  expect tab.texts(css(".clock")) == ["22:40"] and tab.is_visible("Send this rescue")
}

test "every control that takes the clock to a minute leaves it there" {
  set_time_limit(120s)
  tab = open_tab("/")
  tab.set_frame_rate(4)
  for minute in ["30", "60"] {
    tab.type("Time", minute)
    tab.click("Hold it 15 min")
  }

  // There's now a hold at 22:10 to undo, and one at 22:40 to redo.
  tab.click("Undo")
  tab.click("Play")
  wait(1s)
  (control, is_key, time) = each(
    ("Undo", false, "22:10"),
    ("control+z", true, "22:10"),
    ("Redo", false, "22:40"),
    ("control+shift+z", true, "22:40"),
    ("22:10 Bus 1 held 15 min", false, "22:10"),
    ("Start over", false, "21:40"),
  )
  if is_key { tab.press(control) } else { tab.click(control) }
  wait(3s)
  expect tab.texts(css(".clock")) == [time] and tab.is_visible("Play")
}

test "with nothing to undo or redo, the key leaves the clock running" {
  tab = open_tab("/")
  tab.click("Slow")
  tab.click("Play")
  wait(1s)
  tab.press(each("control+z", "control+shift+z"))
  wait(4.1s)
  expect tab.texts(css(".clock")) == ["22:00"] and tab.is_visible("Pause")
}

test "the closed Keyboard panel has as much space around its title as another panel has above" {
  tab = open_tab("/")
  tab.resize(1280, 800)
  (other, title) = ("[aria-label='Selected bus']", "[aria-label='Selected bus'] h2")
  space = tab.bounding_box(css(title)).y - tab.bounding_box(css(other)).y

  // The rest is the title's one line of 14 px text.
  expect 14.0 <= tab.bounding_box(css("details")).height - 2.0 * space <= 22.0
}

test "on a phone, the buttons at the top share one row" {
  tab = open_tab("/")
  tab.resize(390, 800)
  expect tab.bounding_box("Undo").y == tab.bounding_box("Set up").y
}
