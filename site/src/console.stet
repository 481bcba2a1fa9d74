// The page's state: the saved rehearsal, the minute on the clock, and what follows from those.
import storage
import extra/undo
import widgets/toasts
import ./playback
import ./rules/club { Setup }
import ./rules/late_ticket { Ticket }
import ./rules/outcome { Outcome }
import ./rules/rehearsal { Change, Event, Rehearsal, Revision, most_events, most_relief_buses }
import ./words

// Undo brings back the clock too, so that she sees what it has changed.
type Snapshot { rehearsal: Rehearsal, minute: Int }

var history = undo.History<Snapshot>.new()

live saved = storage.slot(
  "rehearsal",
  Rehearsal {},
  from_text: rehearsal.from_saved,
  on.outside_change: @history.clear(),
)

var cursor: Int = @saved.value.events.last()?.minute else 0
var chosen_bus: Size = 0

pub live is_unreadable = @saved.is_unreadable
pub live setup = @saved.value.setup
pub live events = @saved.value.events
pub live escort = @setup.escort_minute()

pub live bookings = @setup.bookings()
live line_up = club.line_up(@bookings)

// The forecast uses only what has happened by now, so winding back shows what was known then.
live past_count = @events.count(event => event.minute <= @cursor)
pub live night = rehearsal.play(@line_up, @events[..@past_count], @escort)
pub live outcome = Outcome(@night, @escort)
pub live relief_left = rehearsal.relief_left_after(@events[..@past_count])

// The end of the slider allows for every event, so that it doesn't move while it's being dragged.
live last_minute = rehearsal.play(@line_up, @events, @escort).last_minute()
pub live end = @last_minute.clamp(@escort, rehearsal.last_event_minute)
pub live now = min(@cursor, @end)
pub live trip = @night.at(@now)

// A relief bus is gone if the clock is wound back to before it was hired.
pub live selected: Size = if @chosen_bus < @trip.buses.size { @chosen_bus } else { 0 }

pub fn time(minute: Int) -> Text { words.clock(@setup.start + minute) }

pub fn select(bus: Size) { @chosen_bus = bus }

pub fn wind_to(minute: Int) { @cursor = minute.clamp(0, @end) }

// The night as it would go with one more change, made now.
pub fn preview(change: Change) -> rehearsal.Night {
  rehearsal.play(@line_up, @events[..@past_count] + [Event { minute: @now, change }], @escort)
}

// Each thing that she does is saved here, as one step for Undo. If `update` fails, nothing is saved
// and there's no step.
fn save<R: Owned, E>(update: pure fn(edit Rehearsal) -> R fails E) -> R fails E {
  // The snapshot has to have whatever another tab has just saved, or Undo would erase that.
  @saved.read_again()
  before = snapshot()
  answer = @saved.change(update)
  @history.record(before)
  answer
}

type NightIsFull {}

// Makes a change at the minute on the clock. Returns false if the night has no room for it.
pub fn make(change: Change) -> ignorable Bool {
  event = Event { minute: @now, change }
  later_count = @events.size - @past_count
  save(it => if not it.add(event) { fail NightIsFull {} }) catch _ {
    toasts.show(
      "A night can have at most {most_events} changes and {most_relief_buses} relief buses.",
      kind: :warning,
    )
    return false
  }

  if later_count > 0 {
    dropped = later_count.with_noun("later event", "later events")
    toasts.show("The night now goes differently, without {dropped}. Undo puts it back.")
  }

  true
}

// The events and the clock stay as they are. A refusal changes nothing.
pub fn sell(ticket: Ticket) { save(it => it = late_ticket.sell(it, ticket)) }

pub fn start_over() { revise(:start_over) }

// A form that she applies untouched is no step for Undo.
pub fn set_up(chosen: Setup) {
  if chosen != @setup { revise(:set_up(chosen)) }
}

pub fn load_list(chosen: Setup) { revise(:load_list(chosen)) }

fn revise(revision: Revision) {
  event_count = @events.size
  has_started_over = save(it => it.revise(revision))
  if has_started_over { @cursor = 0 }
  report_dropped(event_count - @events.size)
}

fn report_dropped(count: Int) {
  if count == 0 { return }

  dropped = count.with_noun("event was", "events were")
  them = if count == 1 { "it" } else { "them" }
  toasts.show("{dropped} dropped. Undo brings {them} back until the page is reloaded.")
}

pub live can_undo = @history.can_undo()
pub live can_redo = @history.can_redo()

pub fn step_back() {
  var state = snapshot()
  if @history.undo(edit state) { restore(state) }
}

pub fn step_forward() {
  var state = snapshot()
  if @history.redo(edit state) { restore(state) }
}

fn snapshot() -> Snapshot { Snapshot { rehearsal: @saved.value, minute: @now } }

// The clock stops, or the buses behind would go by a breakdown that has just come back.
fn restore(state: Snapshot) {
  playback.pause()
  @saved.set(state.rehearsal)
  @cursor = state.minute
}
