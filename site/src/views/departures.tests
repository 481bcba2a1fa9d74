import test_tabs { BoundingBox, css, open_tab }
import ../rules/club { Setup }
import ../rules/rehearsal { Change, Event, Rehearsal }
import ../rules/rescue { Rescue, Transfer }
import ./steps { break_down, save_night, time_of_day }

with test_tabs

// Bus 2 does 73 km/h, so its legs take 79, 50, 50, 70, 42, 42, 66 and 66 minutes.

test "the latest safe departures count back from the escort, with an hour for each rest ahead" {
  tab = open_tab("/")
  tab.click("Bus 2")
  latest: List<Text> = ["22:15", "23:34", "00:24", "02:14", "03:24", "04:06", "04:48", "06:54"]
  expect tab.texts(css("[data-cell^='2-'] strong")) == latest
  expect tab.texts(css(".leave-by")) == latest
  expect tab.texts(css("[data-cell^='2-'] small")) == [
    "leaves 21:43", "passes 23:02", "passes 23:52", "rests to 01:12",
    "passes 02:22", "passes 03:04", "passes 03:46", "rests to 05:22",
  ]
}

test "each column is headed by its stop" {
  expect open_tab("/").texts(css("th")) == [
    "Bus", "Belo Horizonte", "Itaguara", "Oliveira", "Perdões", "Três Corações", "São Gonçalo",
    "Pouso Alegre", "Extrema", "Arrives",
  ]
}

test "the table and the road have every arrival, and only the late ones are marked" {
  tab = open_tab("/")
  arrivals = "07:07 06:28 06:35 07:04 07:11 08:06 08:01 07:48 08:01 07:48 07:43 08:00"
  expect tab.texts(css("td:last-child")).join(" ") == arrivals
  expect tab.texts(css(".arrival")).map(text => "{text.first_bytes(5)}").join(" ") == arrivals
  expect tab.texts(css("td:last-child .trouble")) == ["08:06", "08:01", "08:01"]
}

test "a departure is flagged once it's after the latest safe one" {
  tab = open_tab("/")

  // Bus 12 leaves Extrema on the very minute, and Bus 7 a minute after.
  expect tab.count(css("[data-cell='12-7'] .tight")) == 0
  expect tab.count(css("[data-cell='7-7'] .tight")) == 1
  arrivals = tab.texts(css("td:last-child"))
  expect arrivals[11] == "08:00" and arrivals[6] == "08:01"

  // Bus 12 is only safe once it has had a bay at Perdões.
  tab.click("Bus 12")
  expect tab.texts(css(".leave-by.unsafe")) == ["21:43", "23:07", "00:00"]
}

test "a required rest can't be dropped" {
  tab = open_tab("/")
  tab.click(css("[data-cell='2-3']"))
  expect tab.is_visible(
    "This rest is required, or the driver would pass 4 h 00 before Três Corações."
  )
  expect tab.is_disabled("Undo")
}

test "an earlier rest moves the later ones, and can be dropped again" {
  tab = open_tab("/")
  tab.click(css("[data-cell='2-2']"))
  expect tab.texts(css("[data-cell^='2-'].in_bay small")) == ["rests to 00:22", "rests to 04:16"]
  tab.click(css("[data-cell='2-2']"))
  expect tab.texts(css("[data-cell^='2-'].in_bay small")) == ["rests to 01:12", "rests to 05:22"]
}

test "a pickup brings forward the latest departures before it, and not those after" {
  tab = open_tab("/")

  // Bus 1 is just past Itaguara, and Bus 4 has yet to reach it.
  tab.type("Time", "85")
  expect tab.texts(css("[data-cell^='4-'] strong"))[1..3].join(" ") == "23:34 00:24"
  break_down(tab, "Bus 1", 85)
  tab.click("Send this rescue")
  expect tab.texts(css("[data-cell^='4-'] strong"))[1..3].join(" ") == "23:26 00:24"
}

test "a stop that's behind a bus can't be changed, and a broken bus has none ahead" {
  tab = open_tab("/")
  tab.type("Time", "82")
  expect tab.is_disabled(css("[data-cell='2-1']")) and not tab.is_disabled(css("[data-cell='2-2']"))
  break_down(tab, "Bus 1", 82)
  expect tab.count(css("[data-cell^='1-']")) == 2
}

test "a hold after a rest isn't shown as more rest" {
  tab = open_tab("/")
  tab.click("Bus 2")

  // Its rest at Perdões ends at minute 212, which is 01:12.
  tab.type("Time", "212")
  tab.click("Hold it 15 min")
  expect tab.texts(css("[data-cell='2-3'].in_bay small")) == ["leaves 01:27"]
}

test "the table has a bus rest until it leaves just when the chart does" {
  set_time_limit(120s)

  // Bus 2 rests at Perdões from minute 182 to 212, and Bus 1 is there too. Either delay keeps it.
  minute = each(190, 211, 212)
  pickup = Change.rescue(Rescue { transfers: [Transfer { family: 0, bus: 1 }] })
  changes: List<Change> = each([Change.hold(1)], [Change.break_down(0), pickup])
  tab = open_tab("/")
  save_night(tab, Rehearsal { events: changes.map(change => Event { minute, change }) })
  tab.type("Time", "212")
  (saying, time) = tab.texts(css("[data-cell='2-3'] small"))[0].cut_last(' ')
  leaves = time else panic("the cell has no time")
  expect leaves != "01:12"

  tab.click("Rest stops")
  rests_until_then = tab.count(css("[aria-label='Bus 2, 00:42 to {leaves}']")) == 1
  expect saying == if rests_until_then { "rests to" } else { "leaves" }
}

fn right_edge(box: BoundingBox) -> F64 { box.x + box.width }

test "on the first screen, the Arrives column shows whole" {
  tab = open_tab("/")
  tab.resize(1280, 800)
  cells = tab.bounding_boxes(css("th:last-child, td:last-child"))
  edge = right_edge(tab.bounding_box(css(".departures")))
  expect cells.size == 13
  for cell in cells { expect right_edge(cell) <= edge }
}

test "on a desktop, the whole table shows, whatever is in it" {
  set_time_limit(120s)
  tab = open_tab("/")

  // A scroll bar takes up to 17 from a window that's 1280 wide.
  tab.resize(each(1280, 1263), 800)

  // The first escort puts a warning mark in every cell, and the last in none.
  (escort, marks) = each(("05:00", 96), ("12:00", 0))
  save_night(tab, Rehearsal { setup: Setup { escort: time_of_day(escort) } })
  expect tab.count(css(".departure svg")) == marks
  expect not tab.overflows_horizontally(css(".departures"))

  // "broken" is wider than a time, and "rests to" is the longest thing that a bus does at a stop.
  for stop in 1..=7 {
    cell = css("[data-cell='2-{stop}'][aria-pressed=false]")
    if tab.count(cell) == 1 { tab.click(cell) }
  }

  break_down(tab, "Bus 1", 0)
  expect tab.is_visible("broken") and not tab.overflows_horizontally(css(".departures"))
}
