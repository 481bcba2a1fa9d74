// Adds a relative to a family, as if they had been on the list from the start. Each family keeps
// its place in the list, so the rescues that name families still mean the same people.
import unicode
import ./club { Booking, PassengerList, Setup }
import ./manifest { Manifest, seats }
import ./names
import ./rehearsal { Night, Rehearsal }

// `family` is a place in the list, and `chosen` is the booking that she saw there. `surname` is
// only for a family that has none.
pub data Ticket { family: Size, chosen: Booking, name: Text, surname: Text = "" }

pub type Refusal =
  | family_changed
  | no_name
  | no_surname
  | surname_taken(Text)
  | bus_full(Size)
  | rescue_full(minute: Int, bus: Size?)

pub fn sell(before: Rehearsal, ticket: Ticket) -> Rehearsal {
  claim if succeeds {
    adds_one(before.setup.bookings(), result.setup.bookings(), ticket)
  }

  // Her hours and every one of her events stay.
  claim if succeeds {
    result.events == before.events
      and result.setup == Setup { ..before.setup, own_list: result.setup.own_list }
  }

  claim if succeeds { moves_nobody(night_of(before), night_of(result)) }

  var after = copy before
  after.setup.own_list = with_relative(before.setup.bookings(), ticket)

  // A rescue's transfer does nothing if its bus hasn't the seats, so one more fan can leave a whole
  // family at the roadside.
  refuse_any_move(night_of(before), night_of(after))
  after
}

// The family that she chose has one more member, at its end, and every other booking is as it was.
spec fn adds_one(before: [Booking], after: [Booking], ticket: Ticket) -> Bool {
  after.size == before.size
    and before.get(ticket.family) == ticket.chosen
    and every id, was in before {
      if id == ticket.family {
        after[id].members == was.members + [names.loadable_name(unicode.trim(ticket.name))]
          and after[id].bus == was.bus
          and (was.surname == "" or after[id].surname == was.surname)
      } else {
        after[id] == was
      }
    }
}

// At every minute, each family is in the same place, and waiting for the same bus.
spec fn moves_nobody(before: Night, after: Night) -> Bool {
  every minute: Size {
    are_placed_alike(before.at(minute).manifest, after.at(minute).manifest)
  }
}

spec fn are_placed_alike(before: Manifest, after: Manifest) -> Bool {
  every id, was in before.families {
    after.families.get(id) is some(now) and now.place == was.place and now.pickup == was.pickup
  }
}

fn with_relative(booked: [Booking], ticket: Ticket) -> PassengerList {
  claim if succeeds { adds_one(booked, result, ticket) }

  // It can't make two families one, or leave several people with no family name.
  claim if succeeds {
    result[ticket.family].surname != ""
      and if ticket.chosen.surname == "" {
        every other in booked {
          unicode.name_key(other.surname) != unicode.name_key(result[ticket.family].surname)
        }
      }
  }

  if booked.get(ticket.family) != ticket.chosen { fail Refusal.family_changed }
  var family = ticket.chosen
  name = names.loadable_name(unicode.trim(ticket.name))
  if name.is_empty() { fail Refusal.no_name }
  if family.surname.is_empty() { family.surname = new_surname(booked, ticket.surname) }
  if club.booked_on(booked, family.bus) >= seats { fail Refusal.bus_full(family.bus) }

  family.members.push(name)
  var list: List<Booking> = booked
  list[ticket.family] = family
  list
}

// Names are matched as they are in a list, or the download would load back as one family.
fn new_surname(booked: [Booking], typed: Str) -> Text {
  surname = names.loadable_surname(unicode.trim(typed))
  if surname.is_empty() { fail Refusal.no_surname }
  key = unicode.name_key(surname)
  if booked.first_where(other => unicode.name_key(other.surname) == key) is some(owner) {
    fail Refusal.surname_taken(owner.surname)
  }

  surname
}

fn night_of(plan: Rehearsal) -> Night {
  rehearsal.play(club.line_up(plan.setup.bookings()), plan.events, plan.setup.escort_minute())
}

fn refuse_any_move(before: Night, after: Night) {
  claim succeeds == moves_nobody(before, after)

  for minute in 0..=max(before.last_minute(), after.last_minute()) {
    invariant every earlier in 0..minute {
      are_placed_alike(before.at(earlier).manifest, after.at(earlier).manifest)
    }

    families = after.at(minute).manifest.families
    for id, was in before.at(minute).manifest.families {
      if families[id].place != was.place or families[id].pickup != was.pickup {
        fail Refusal.rescue_full(minute, was.pickup)
      }
    }
  }
}
