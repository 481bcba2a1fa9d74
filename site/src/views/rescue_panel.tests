import test_tabs { BrowserTab, css, open_tab, wait }
import ../rules/club { Setup }
import ../rules/made_up
import ../rules/rehearsal { Event, Rehearsal }
import ../rules/samples { short_list }
import ./steps {
  apply_list, break_bus_6_before_a_later_escort, break_down, save_night, set_escort, time_of_day,
}

with test_tabs

// Who is sent for whom.

test "the first bus's fans are shared among the buses behind that have time to stop" {
  tab = open_tab("/")
  break_down(tab, "Bus 1", 60)
  expect tab.is_visible("36 fans need seats")
  expect tab.texts(css(".method")) == ["The buses behind have room for every family, whole."]

  // Bus 12 has nine seats, but no time. Bus 7 would be late too, but after a pickup it finds a bay.
  // Bus 4 leaves at 21:49, takes 59 minutes to get there, and 8 to load.
  expect tab.texts(css(".ride")) == [
    "Bus 4 takes 6 at km 71, by 22:56",
    "Bus 7 takes 9 at km 71, by 23:07",
    "Bus 8 takes 7 at km 71, by 23:12",
    "Bus 10 takes 8 at km 71, by 23:17",
    "Bus 11 takes 6 at km 71, by 23:19",
  ]
  expect tab.texts(css(".lane:has(.offered) .lane-number")) == ["4", "7", "8", "10", "11"]
  expect tab.has_text(css(".result"), "Bus 6 and Bus 9 would miss the escort, with 79 fans.")

  tab.click("Send this rescue")
  tab.click("Bus 4")
  expect tab.is_visible("34 aboard, 6 to pick up, 4 spare") and tab.count(css(".seat.kept")) == 6
  expect tab.count(css(".call")) == 5
  tab.type("Time", "76")
  expect tab.is_visible("40 aboard, 4 spare") and tab.count(css(".seat.rescued")) == 6
  expect tab.count(css(".ride")) == 4
}

test "the last bus has nobody behind it, so a relief bus is hired" {
  tab = open_tab("/")
  break_down(tab, "Bus 12", 48)

  // It leaves in 45 minutes, takes 14 over the 17 km, and 8 to load.
  expect tab.texts(css(".ride")) == ["Bus 13 (relief) takes 35 at km 17, by 23:35"]
  expect tab.texts(css(".method")) == [
    "No room was found behind for every family. 1 relief bus can leave Belo Horizonte in 45 min.",
  ]
  tab.click("Send this rescue")
  tab.click("Bus 13")
  expect tab.is_visible("0 aboard, 35 to pick up, 9 spare")

  // The selected bus no longer exists.
  tab.click("Undo")
  expect tab.count(css(".lane")) == 12 and tab.is_visible("36 aboard, 8 spare")
}

test "a town that sends two relief buses is named once" {
  tab = open_tab("/")
  for bus in ["Bus 11", "Bus 12"] { break_down(tab, bus, 60) }
  expect tab.texts(css(".method")) == [
    "No room was found behind for every family. 2 relief buses can leave Belo Horizonte in 45 min.",
  ]
}

test "a proposal names each of the broken bus's families under one bus, and nobody else" {
  tab = open_tab("/")
  break_down(tab, "Bus 1", 0)
  lists = tab.texts(css(".families"))
  for booking in made_up.families(37) {
    expect lists.count(list => list.contains(booking.label()))
      == if booking.bus == 0 { 1 } else { 0 }
    if booking.bus == 0 and booking.members.size > 1 {
      expect lists.any(list => list.contains("{booking.label()} ({booking.members.size})"))
    }
  }
}

test "one stranded fan is spoken of in the singular, and only the sheet gives a head count" {
  tab = open_tab("/")
  apply_list(tab, short_list)
  break_down(tab, "Bus 2", 60)
  expect tab.texts(css(".summary h2")) == ["1 fan is stranded"]
  expect tab.texts(css("[aria-label='Rescue'] :is(h2, .ride, .families)"))
    == ["1 fan needs a seat", "Bus 8 takes 1 at km 69, by 23:11", "Bruno"]

  tab.click("Send this rescue")
  expect tab.texts(css("[aria-label='Rescue'] h2")) == ["Help is on the way"]
  expect tab.texts(css(".entry")).last() == "22:40 Rescue sent for 1 family"
  tab.click("Print bus sheets")
  expect tab.texts(css("[aria-label='Sheet for Bus 8'] .call"))
    == ["Pick up 1 at km 69, by 23:11: Bruno (1)"]
}

test "an empty bus needs no rescue, and can make one" {
  tab = open_tab("/")
  apply_list(tab, short_list)
  break_down(tab, "Bus 12", 60)
  expect not tab.screen().lower_ascii().contains("rescue") and tab.is_visible("8 of 8")

  break_down(tab, "Bus 1", 60)
  expect tab.is_visible("3 fans need seats")
  expect tab.texts(css(".method")) == ["The buses behind have room for every family, whole."]
  expect tab.texts(css(".ride")) == ["Bus 8 takes 3 at km 71, by 23:12"]
  promised = tab.texts(css(".result"))
  tab.click("Send this rescue")
  last_in = tab.texts(css(".verdict dd"))[1]
  expect promised == ["Everyone makes the escort. The last bus is in at {last_in}."]
  expect tab.is_visible("8 of 8") and tab.is_visible("The rescue gets everyone in on time.")
}

// How the panel says that the night will end.

test "a rescue ends as its proposal said" {
  set_time_limit(120s)
  tab = open_tab("/")
  tab.click("Stagger the rests")
  break_down(tab, "Bus 8", 60)
  if each(false, true) { tab.click("Use only relief buses") }
  promised = tab.texts(css(".result"))
  tab.click("Send this rescue")
  tab.type("Time", "620")
  figures = tab.texts(css(".verdict dd"))
  expect figures[0] == "444 of 444"
  expect promised == ["Everyone makes the escort. The last bus is in at {figures[1]}."]
}

test "a rescue that can't make the escort says so" {
  tab = open_tab("/")
  tab.click("Stagger the rests")
  break_down(tab, "Bus 1", 540)
  tab.click("Use only relief buses")
  expect tab.texts(css(".method")) == ["1 relief bus can leave Extrema in 45 min."]

  // From 06:40, that's 45 minutes to come, 64 for the 80 km, and 8 to load.
  expect tab.is_visible("Bus 13 would miss the escort, with 36 fans. The last bus is in at 08:37.")
}

test "a rescue's forecast names only the late buses that have fans on them" {
  tab = open_tab("/")
  apply_list(tab, "name,bus\nAna,1\nBia,6")
  break_down(tab, "Bus 1", 500)
  tab.click("Use only relief buses")
  expect tab.texts(css(".result"))
    == ["Bus 6 would miss the escort, with 1 fan. The last bus is in at 08:06."]
}

test "a proposal takes no account of what she did later in the night" {
  tab = open_tab("/")
  break_down(tab, "Bus 1", 0)
  promised = tab.texts(css(".result"))
  tab.type("Time", "60")
  tab.click("Bus 6")
  for _ in 0..4 { tab.click("Hold it 15 min") }
  tab.type("Time", "0")
  expect promised.size == 1 and tab.texts(css(".result")) == promised
}

// Waiting, and sending.

test "buses that go by while she waits are no longer offered" {
  tab = open_tab("/")
  break_down(tab, "Bus 1", 60)
  tab.click("Play")
  wait(4s)
  tab.click("Pause and find seats")
  expect tab.texts(css(".ride strong")) == ["Bus 13 (relief)"]
}

test "if a rescuer breaks down, its own fans and those it was going for all need seats" {
  tab = open_tab("/")
  break_down(tab, "Bus 1", 60)
  tab.click("Send this rescue")
  break_down(tab, "Bus 4", 60)
  expect tab.is_visible("40 fans need seats")
}

test "a double click sends one rescue" {
  tab = open_tab("/")
  break_down(tab, "Bus 1", 0)
  tab.click("Use only relief buses")
  tab.double_click("Send this rescue")
  expect tab.count(css(".lane")) == 13 and tab.count(css(".entry")) == 2
}

// Hiring a bus to keep fans on time.

test "a rescue that hires a relief bus doesn't make another bus late for nothing" {
  tab = open_tab("/")
  set_escort(tab, "07:30")
  tab.click("Stagger the rests")
  break_down(tab, "Bus 4", 20)
  expect tab.has_text(css(".method"), "1 relief bus")
  expect tab.has_text(css(".result"), "Everyone makes the escort.")
}

test "a relief bus is hired if spare seats would make fans miss the escort" {
  tab = open_tab("/")
  break_bus_6_before_a_later_escort(tab)
  expect tab.texts(css(".ride strong")) == ["Bus 13 (relief)"]
  expect tab.texts(css(".method")) == [
    "1 relief bus can leave Belo Horizonte in 45 min. It is hired to keep fans on time: 40 fans would be late without it.",
  ]
  tab.click("Send this rescue")
  expect tab.is_visible("444 of 444")
  expect tab.texts(css(".summary p")) == ["The rescue gets everyone in on time."]
}

test "she can still use the spare seats, and sees what that would cost" {
  tab = open_tab("/")
  break_bus_6_before_a_later_escort(tab)
  pickups = css(".lane:has(.offered) .lane-number")
  expect tab.texts(pickups).is_empty()
  tab.click("Use spare seats first")
  expect tab.texts(pickups) == ["7", "8", "9", "10", "11", "12"]
  expect tab.texts(css(".method")) == ["The buses behind have room for every family, whole."]
  expect tab.is_visible("Bus 12 would miss the escort, with 40 fans. The last bus is in at 08:38.")
  tab.click("Send this rescue")
  expect tab.texts(css(".verdict dd"))[..2].join(", ") == "404 of 444, 08:38"
  expect tab.count(css(".lane")) == 12
}

test "a relief bus is hired if it saves some fans, though not all" {
  tab = open_tab("/")
  break_down(tab, "Bus 10", 505)
  expect tab.texts(css(".method")) == [
    "1 relief bus can leave Extrema in 45 min. It is hired to keep fans on time: 172 fans would be late without it.",
  ]

  // Some go by the buses that have time to stop, which beats sending them all by the relief bus.
  expect tab.has_text(css(".result"), "with 137 fans.")
  tab.click("Use only relief buses")
  expect tab.has_text(css(".result"), "with 150 fans.")
  tab.click("Use spare seats first")
  expect tab.has_text(css(".result"), "with 172 fans.")
}

test "if there's no room for some, the panel says which hires are only for time" {
  tab = open_tab("/")
  for bus in ["Bus 4", "Bus 6"] { break_down(tab, bus, 355) }
  expect tab.texts(css(".method")) == [
    "2 relief buses can leave Três Corações in 45 min. 1 of them is hired to keep fans on time: 121 fans would be late without it.",
  ]
  tab.click("Use spare seats first")
  expect tab.has_text(css(".method"), "No room was found behind for every family. 1 relief bus")
  expect tab.has_text(css(".result"), "with 121 fans.")
}

test "nothing is hired if a relief bus would leave as many fans late" {
  tab = open_tab("/")
  break_down(tab, "Bus 3", 200)
  expect not tab.is_visible("Use spare seats first")
  tab.click("Use only relief buses")
  expect tab.has_text(css(".result"), "with 74 fans.")
  tab.click("Use only relief buses")
  tab.click("Send this rescue")
  expect tab.is_visible("370 of 444") and tab.count(css(".lane")) == 12
}

test "nothing is hired if the spare seats get everyone in" {
  tab = open_tab("/")
  tab.click("Stagger the rests")
  break_down(tab, "Bus 8", 60)
  tab.click("Send this rescue")
  expect tab.texts(css(".verdict dd"))[..2].join(", ") == "444 of 444, 07:08"
  expect tab.count(css(".lane")) == 12
}

// The night's limit on relief buses.

// These are hired at the meeting point, so they're no help to anyone.
fn idle_hires(minute: Int, count: Int) -> Event {
  Event {
    minute,
    change: :rescue(Rescue { relief: List<route.Stop>.filled(count, route.meeting_point) }),
  }
}

test "the night's last relief bus is hired to keep fans on time, but not one more" {
  set_time_limit(120s)
  (hired, is_at_limit) = each((49, false), (50, true))
  tab = open_tab("/")
  save_night(tab, Rehearsal { events: [idle_hires(0, hired)] })
  break_bus_6_before_a_later_escort(tab)
  expect tab.is_disabled("Use only relief buses") == is_at_limit
  expect tab.is_visible("That would take the night over its 50 relief buses.") == is_at_limit
  tab.click("Send this rescue")
  expect tab.count(css(".lane")) == 62
  expect tab.is_visible(if is_at_limit { "404 of 444" } else { "444 of 444" })
}

test "hires that a rescue would drop don't count against the limit" {
  set_time_limit(120s)
  tab = open_tab("/")
  save_night(tab, Rehearsal {
    setup: Setup { escort: time_of_day("08:20") },
    events: [Event { minute: 60, change: :break_down(5) }, idle_hires(61, 50)],
  })

  tab.type("Time", "60")
  tab.click("Use only relief buses")

  // A minute later she can't have what she asked for.
  tab.type("Time", "61")
  expect not tab.is_checked("Use only relief buses") and tab.count(css(".ride")) == 6
  tab.type("Time", "60")
  tab.click("Send this rescue")
  expect tab.is_visible("444 of 444") and tab.count(css(".lane")) == 13
}
