import test_tabs { BrowserTab, css, open_tab, wait }
import ../rules/made_up
import ../rules/rehearsal
import ../rules/samples { short_list }
import ./steps { apply_list, break_down, rescue_bus_1_of_the_short_list, saved_text, set_escort }

with test_tabs

fn on_sheet(tab: BrowserTab, sheet: Str, selector: Str) -> List<Text> {
  tab.texts(css("[aria-label='Sheet for {sheet}'] :is({selector})"))
}

fn roll(tab: BrowserTab, sheet: Str) -> List<Text> {
  on_sheet(tab, sheet, ".roll h4, h5, li:has(.box)")
}

fn stops(tab: BrowserTab, sheet: Str) -> List<Text> {
  on_sheet(tab, sheet, "td").chunks(4).map(row => row.join(" | "))
}

test "each bus has a sheet, with its stops and a box for everybody aboard" {
  tab = open_tab("/")
  apply_list(tab, short_list)
  tab.click("Print bus sheets")
  expect (tab.count(css(".sheet")), tab.count(css(".box"))) == (12, 8)
  expect on_sheet(tab, "Bus 3", "header > *")
    == ["Bus 3", "As at 21:40 · The escort leaves at 08:00"]
  expect roll(tab, "Bus 3") == ["Aboard · Head count: 2", "Silva", "Ana", "Caio"]
  expect roll(tab, "Bus 4") == ["Aboard · Head count: 1", "Traveling alone", "Ana; a prima"]

  // At 72 km/h its legs take 80, 50, 50, 71, 42, 42, 67 and 67 minutes.
  expect stops(tab, "Bus 3") == [
    "Belo Horizonte | 21:46 | 22:11 | ",
    "Itaguara | 23:06 | 23:31 | ",
    "Oliveira | 23:56 | 00:21 | ",
    "Perdões | 01:16 | 02:11 | Until 01:16",
    "Três Corações | 02:27 | 03:22 | ",
    "São Gonçalo | 03:09 | 04:04 | ",
    "Pouso Alegre | 03:51 | 04:46 | ",
    "Extrema | 05:28 | 06:53 | Until 05:28",
  ]
  expect on_sheet(tab, "Bus 3", ".ending") == ["Arrives at Mairiporã at 06:35."]
  expect stops(tab, "Bus 6")[7] == "Extrema | 06:56 | Rest first | Until 06:56, with no bay"
  expect on_sheet(tab, "Bus 6", ".ending")
    == ["Arrives at Mairiporã at 08:06, after the escort has left."]
}

test "a bus that has arrived has no stops on its sheet" {
  tab = open_tab("/")
  tab.type("Time", "540")
  tab.click("Print bus sheets")
  expect tab.is_visible("Bus sheets at 06:40")
  expect on_sheet(tab, "Bus 3", "td, .ending") == ["Arrived at Mairiporã at 06:35."]
}

test "a lone fan's box has their family's name too, unless their own ends with it" {
  tab = open_tab("/")
  apply_list(tab, "Nome;Família\nMaria Silva Santos;Silva\nAna Lima;Lima\nRui;Dias\nZé;")
  tab.click("Print bus sheets")
  for bus, name in ["Maria Silva Santos Silva", "Ana Lima", "Rui Dias", "Zé"] {
    expect on_sheet(tab, words.bus(bus), "li:has(.box)") == [name]
  }
}

test "stranded fans have their boxes on the broken bus's sheet until they're picked up" {
  tab = open_tab("/")
  rescue_bus_1_of_the_short_list(tab)
  three: List<Text> = ["Aboard · Head count: 3", "Conceição", "Ana", "Davi", "Elisa"]
  nobody: List<Text> = ["Aboard · Head count: 0"]
  tab.click("Print bus sheets")
  expect (roll(tab, "Bus 1"), roll(tab, "Bus 8")) == (three, nobody)
  expect on_sheet(tab, "Bus 1", "td, .ending") == ["Broke down at km 71."]
  expect on_sheet(tab, "Bus 8", ".call") == ["Pick up 3 at km 71, by 23:12: Conceição family (3)"]
  expect tab.count(css(".sheet .call")) == 1

  tab.click("Close")
  tab.type("Time", "180")
  tab.click("Print bus sheets")
  expect (roll(tab, "Bus 1"), roll(tab, "Bus 8")) == (nobody, three)
  expect tab.count(css(".sheet .call")) == 0 and tab.count(css(".box")) == 8
}

test "fans at a stop go on one last sheet, after any relief bus's" {
  tab = open_tab("/")
  apply_list(tab, short_list)
  break_down(tab, "Bus 3", 200)
  tab.click("Print bus sheets")
  expect tab.count(css(".sheet")) == 13 and roll(tab, "Bus 3") == ["Aboard · Head count: 0"]
  expect roll(tab, "the stops") == ["Perdões · Head count: 2", "Silva", "Ana", "Caio"]
  expect on_sheet(tab, "Bus 3", "td, .ending") == ["Broke down at Perdões."]

  tab.click("Close")
  tab.click("Use only relief buses")
  tab.click("Send this rescue")
  tab.click("Print bus sheets")
  expect tab.texts(css(".sheet h3"))[11..]
    == ["Bus 12", "Bus 13 (relief)", "Fans standing at stops"]
  expect on_sheet(tab, "Bus 13", ".call") == ["Pick up 2 at Perdões, by 01:53: Silva family (2)"]
}

test "the sheets stop the clock, and no key moves it while they show" {
  tab = open_tab("/")
  tab.click("Hold it 15 min")
  tab.click("Slow")
  tab.click("Play")
  wait(2.6s)
  tab.click("Print bus sheets")
  for key in ["k", "l", "control+z"] { tab.press(key) }
  wait(3s)
  expect tab.is_visible("Bus sheets at 21:50")
}

test "each made-up passenger has one box, on the sheet of the place where the manifest has them" {
  set_time_limit(120s)
  tab = open_tab("/")
  break_down(tab, "Bus 1", 190)
  tab.click("Send this rescue")
  break_down(tab, "Bus 9", 230)
  tab.click("Print bus sheets")
  expect tab.count(css(".box")) == 444

  saved = rehearsal.from_saved(saved_text(tab) else "") else panic("it was saved")
  booked = made_up.families(37)
  families = rehearsal.play(club.line_up(booked), saved.events, 620).at(230).manifest.families
  var expected = Map<Text, List<Text>>()
  for id, family in families {
    sheet: Text = if family.place is :on_bus(bus) { words.bus(bus) } else { "the stops" }
    names: List<Text> = if family.size == 1 { [booked[id].label()] } else { booked[id].members }
    expected.get_or_insert(sheet, []).extend(names)
  }

  expect expected.has("the stops")
  for sheet, names in expected {
    expect on_sheet(tab, sheet, "li:has(.box)").sorted() == names.sorted()
  }
}

test "on paper there's nothing but the sheets, and nothing too wide that would shrink them" {
  set_time_limit(120s)
  tab = open_tab("/")
  tab.set_dark_mode(true)
  tab.click("Hold it 15 min")
  apply_list(tab, short_list)
  tab.click("Print bus sheets")
  others = [css("main"), css(".toast"), css(".toolbar")]
  expect others.all(other => tab.is_visible(other))

  // That's A4 inside its margins.
  tab.resize(703, 1032)
  tab.set_printing(true)
  expect not others.any(other => tab.is_visible(other)) and tab.count(css(".sheet")) == 12
  expect not tab.overflows_horizontally(css("html"))
}

const never_cut = "Never cut a rest short, even if the bus is late."

test "a sheet says Rest first in place of a time that would cut the rest short" {
  set_time_limit(120s)
  tab = open_tab("/")
  set_escort(tab, "07:15")
  tab.click("Stagger the rests")
  tab.click("Print bus sheets")
  expect stops(tab, "Bus 12")[3] == "Perdões | 01:23 | Rest first | Until 01:23"
  expect stops(tab, "Bus 12")[7] == "Extrema | 05:49 | 06:04 | Until 05:49"
  expect on_sheet(tab, "Bus 12", ".reminder") == [never_cut]
  tab.click("Close")
  expect tab.texts(css("[data-cell='12-3'] strong")) == ["01:08"]
}

test "with no plan, seven rests come first, and one that ends just in time keeps its time" {
  tab = open_tab("/")
  tab.click("Print bus sheets")
  var found = List<Text>()
  for bus in 1..=12 {
    for row in stops(tab, "Bus {bus}") {
      if row.contains("Rest first") { found.push("{bus} {row.cut_text(" | ").0}") }
    }
  }

  expect found.join(", ")
    == "6 Perdões, 6 Extrema, 7 Perdões, 7 Extrema, 8 Perdões, 9 Perdões, 9 Extrema"
  expect stops(tab, "Bus 12")[3].starts_with("Perdões | 01:53 | 01:53 | Until 01:53")
}

test "a sheet says never to cut a rest short for as long as it lists one" {
  set_time_limit(120s)
  tab = open_tab("/")

  // Bus 3's last rest ends at 05:28, and Bus 6 has no bay for its own.
  (minute, has_rest) = each((468, true), (469, false))
  tab.type("Time", "{minute}")
  tab.click("Print bus sheets")
  expect on_sheet(tab, "Bus 3", ".reminder").has(never_cut) == has_rest
  expect on_sheet(tab, "Bus 6", ".reminder") == [never_cut]
}
