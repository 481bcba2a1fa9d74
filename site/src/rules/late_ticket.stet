// Adds a relative to a family, as if they had been on the list from the start. Each family keeps
// its place in the list, so the rescues that name families still mean the same people.
import unicode
import ./club { Booking, PassengerList }
import ./manifest { seats }
import ./rehearsal { Night, Rehearsal }

// `family` is a place in the list, and `chosen` is the booking that she saw there. `surname` is
// only for a family that has none.
pub data Ticket { family: Size, chosen: Booking, name: Text, surname: Text = "" }

pub type Refusal =
  | family_changed
  | no_name
  | no_surname
  | surname_taken(Text)
  | bus_full(Size)
  | rescue_full(minute: Int, bus: Size?)

pub fn sell(before: Rehearsal, ticket: Ticket) -> Rehearsal {
  var after = before
  after.setup.own_list = with_relative(before.setup.bookings(), ticket)

  // A rescue's transfer does nothing if its bus hasn't the seats, so one more fan can leave a whole
  // family at the roadside.
  refuse_any_move(night_of(before), night_of(after))
  after
}

fn with_relative(booked: [Booking], ticket: Ticket) -> PassengerList {
  if booked.get(ticket.family) != ticket.chosen { fail Refusal.family_changed }
  var family = ticket.chosen
  name = unicode.trim(ticket.name)
  if name.is_empty() { fail Refusal.no_name }
  if family.surname.is_empty() { family.surname = new_surname(booked, ticket.surname) }
  if club.booked_on(booked, family.bus) >= seats { fail Refusal.bus_full(family.bus) }

  family.members.push(name)
  var list: List<Booking> = booked
  list[ticket.family] = family
  list
}

// Names are matched as they are in a list, or the download would load back as one family.
fn new_surname(booked: [Booking], typed: Str) -> Text {
  surname = unicode.trim(typed)
  if surname.is_empty() { fail Refusal.no_surname }
  key = unicode.name_key(surname)
  if booked.first_where(other => unicode.name_key(other.surname) == key) is some(owner) {
    fail Refusal.surname_taken(owner.surname)
  }

  surname
}

fn night_of(plan: Rehearsal) -> Night {
  rehearsal.play(club.line_up(plan.setup.bookings()), plan.events, plan.setup.escort_minute())
}

fn refuse_any_move(before: Night, after: Night) {
  for minute in 0..=max(before.last_minute(), after.last_minute()) {
    families = after.at(minute).manifest.families
    for id, was in before.at(minute).manifest.families {
      if families[id].place != was.place or families[id].pickup != was.pickup {
        fail Refusal.rescue_full(minute, was.pickup)
      }
    }
  }
}
