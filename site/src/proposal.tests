// How long her choice of another rescue lasts.
import test_tabs { css, open_tab }
import ./views/steps { break_bus_6_before_a_later_escort, break_down, sell_ticket, set_first_bus }

with test_tabs

const choices: List<Text> = ["Use spare seats first", "Use only relief buses"]

test "the two choices exclude each other" {
  last = each(0, 1)
  tab = open_tab("/")
  break_bus_6_before_a_later_escort(tab)
  tab.click(choices[1 - last])
  tab.click(choices[last])
  expect choices.map(label => tab.is_checked(label)) == [last == 0, last == 1]
}

type Ending = started_over | undone | sent_and_undone | sent

test "her choice ends with the breakdown that it was for" {
  set_time_limit(120s)
  tab = open_tab("/")
  break_bus_6_before_a_later_escort(tab)
  tab.click(each(choices))
  ending = each(Ending.all)
  match ending {
    :started_over | :undone => {
      tab.click(if ending == :undone { "Undo" } else { "Start over" })
      break_down(tab, "Bus 6", 60)
    }
    :sent_and_undone => for button in ["Send this rescue", "Undo"] { tab.click(button) }
    :sent => {
      tab.click("Send this rescue")
      break_down(tab, "Bus 2", 60)
    }
  }

  expect not tab.is_checked("Use only relief buses")
  if ending == :sent { return }

  // Bus 6 needs a rescue again, and she gets the proposal.
  expect not tab.is_checked("Use spare seats first")
  expect tab.texts(css(".ride strong")) == ["Bus 13 (relief)"]
  expect tab.texts(css(".result")) == ["Everyone makes the escort. The last bus is in at 08:01."]
}

type Step =
  | hold
  | breakdown
  | rest
  | stagger
  | hours
  | late_ticket
  | undo
  | redo
  | undo_and_redo
  | other_tab
  | look_around

test "while the fans wait, every change clears her choice, and moving the clock doesn't" {
  set_time_limit(120s)
  tab = open_tab("/")
  break_bus_6_before_a_later_escort(tab)

  // This leaves one hold to undo and one to redo.
  tab.click("Bus 1")
  for button in ["Hold it 15 min", "Hold it 15 min", "Undo", "Use only relief buses"] {
    tab.click(button)
  }

  expect tab.is_checked("Use only relief buses")

  step = each(Step.all)
  match step {
    :hold => tab.click("Hold it 15 min")
    :breakdown => break_down(tab, "Bus 1", 60)
    :rest => tab.click(css("[data-cell='1-2']"))
    :stagger => tab.click("Stagger the rests")
    :hours => set_first_bus(tab, "21:00")
    :late_ticket => sell_ticket(tab, "Araújo Martins, Bus 4", "Rita")
    :undo => tab.click("Undo")
    :redo => tab.click("Redo")
    :undo_and_redo => for button in ["Undo", "Redo"] { tab.click(button) }
    :other_tab => open_tab("/").click("Hold it 15 min")
    :look_around => {
      for minute in ["0", "65"] { tab.type("Time", minute) }
      for button in ["Play", "Pause", "Bus 2", "Set up", "Apply"] { tab.click(button) }
    }
  }

  expect tab.is_checked("Use only relief buses") == (step == :look_around)
}

test "a choice of spare seats gives way once the proposal hires nothing extra" {
  tab = open_tab("/")
  break_bus_6_before_a_later_escort(tab)
  tab.click("Use spare seats first")
  tab.type("Time", "120")
  expect not tab.is_visible("Use spare seats first")
  expect tab.texts(css(".ride strong")) == ["Bus 13 (relief)"]
  expect tab.has_text(css(".method"), "No room was found behind")
}
