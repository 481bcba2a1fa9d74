// Who would lose their seat if another list took the place of hers.
import unicode
import ./club { Booking }

pub data Passenger { name: Text, surname: Text }

type Key = (Text, Text)

fn Passenger.key(self) -> Key { (unicode.name_key(@name), unicode.name_key(@surname)) }

fn passengers(booked: [Booking]) -> List<Passenger> {
  booked.flat_map(booking => booking.members.map(name => Passenger {
    name,
    surname: booking.surname,
  }))
}

spec fn count_called(fans: [Passenger], key: Key) -> Int { fans.count(fan => fan.key() == key) }

// They're in the order of her list.
pub fn left_off(mine: [Booking], list: [Booking]) -> List<Passenger> {
  // A name and family is given once for each time more that her list has it.
  claim every key: Key {
    count_called(result, key)
      == max(0, count_called(passengers(mine), key) - count_called(passengers(list), key))
  }

  var unclaimed = Map<Key, Int>()
  listed = passengers(list)
  for at, fan in listed {
    invariant every key: Key {
      (unclaimed.get(key) else 0) == count_called(listed[..at], key)
    }

    unclaimed.get_or_insert(fan.key(), 0) += 1
  }

  var missing = List<Passenger>()
  booked = passengers(mine)
  for at, fan in booked {
    invariant every key: Key {
      (unclaimed.get(key) else 0) == count_called(listed, key) - count_called(booked[..at], key)
        and count_called(missing, key) == max(0, -(unclaimed.get(key) else 0))
    }

    edit rows = unclaimed.get_or_insert(fan.key(), 0)
    rows -= 1
    if rows < 0 { missing.push(fan) }
  }

  missing
}
