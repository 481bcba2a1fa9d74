// What a name may contain. A family's has no line break, and a passenger's has no tab either. A
// list that breaks this rule is refused. So a name that comes from anywhere else gets spaces in
// their place, or its download wouldn't load back.
import ./club { Booking }

const line_breaks = ascii_set("\r\n")
const barred_from_names = ascii_set("\r\n\t")

pub fn has_line_break(text: Str) -> Bool { text.bytes.find_in(line_breaks) is not none }

pub fn is_loadable_name(text: Str) -> Bool { text.bytes.find_in(barred_from_names) is none }

pub fn loadable_name(text: Str) -> Text {
  // A late ticket's claim is proved on the assumption that this returns.
  claim never panics
  claim terminates

  with_spaces_for(text, barred_from_names)
}

pub fn loadable_surname(text: Str) -> Text { with_spaces_for(text, line_breaks) }

pub fn with_loadable_names(booking: Booking) -> Booking {
  Booking {
    surname: loadable_surname(booking.surname),
    members: booking.members.map(name => loadable_name(name)),
    bus: booking.bus,
  }
}

fn with_spaces_for(text: Str, barred: AsciiSet) -> Text {
  text.bytes.map(byte => if barred.has(byte) { u8(' ') } else { byte }).into_text_lossy()
}

expect loadable_name("a\tb\r\nc") == "a b  c" and loadable_surname("a\tb\r\nc") == "a\tb  c"
