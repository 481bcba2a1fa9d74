// The page's state: the saved rehearsal, the minute on the clock, and what follows from those.
import storage
import ./rules/club
import ./rules/outcome { Outcome }
import ./rules/rehearsal { Rehearsal }
import ./words

live saved = storage.slot("rehearsal", Rehearsal {})
var cursor = 0
var chosen_bus: Size = 0

pub live setup = @saved.value.setup
pub live events = @saved.value.events
pub live escort = @setup.escort_minute()

live fans_per_bus = @setup.fans_per_bus
pub live bookings = club.bookings(@fans_per_bus)
live line_up = club.line_up(@bookings)

// The forecast uses only what has happened by now, so winding back shows what was known then.
live past_count = @events.count(event => event.minute <= @cursor)
pub live night = rehearsal.play(@line_up, @events[..@past_count], @escort)
pub live outcome = Outcome(@night, @escort)

// The end of the slider allows for every event, so that it doesn't move while it's being dragged.
pub live end = max(@escort, rehearsal.play(@line_up, @events, @escort).last_minute())
pub live now = min(@cursor, @end)
pub live trip = @night.at(@now)

// A relief bus is gone if the clock is wound back to before it was hired.
pub live selected: Size = if @chosen_bus < @trip.buses.size { @chosen_bus } else { 0 }

pub fn time(minute: Int) -> Text { words.clock(@setup.start + minute) }

pub fn select(bus: Size) { @chosen_bus = bus }

pub fn wind_to(minute: Int) { @cursor = minute.clamp(0, @end) }
