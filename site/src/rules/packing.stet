// Fits whole families into spare seats.
import ./lists { positions }

// For each family, the position in `rooms` of the bus that takes it. This may miss a tighter
// packing, but it leaves no family out that would fit in the seats that remain.
pub fn pack(sizes: [Int], rooms: [Int]) -> List<Size?> {
  var seating = List<Size?>.filled(sizes.size, none)

  // Small gaps and large families are the hardest to match, so they go first.
  var unseated = positions(sizes.size).sorted_by(family => -sizes[family])
  for bus in positions(rooms.size).sorted_by(bus => rooms[bus]) {
    for family in fullest_load(unseated, sizes, rooms[bus]) { seating[family] = bus }
    unseated.retain(family => seating[family] is none)
  }

  seating
}

// The families that fill the most of `room`, with a preference for those that are listed first.
fn fullest_load(families: [Size], sizes: [Int], room: Int) -> List<Size> {
  // loads[n] is some families that take exactly n seats.
  var loads = List<List<Size>?>.filled(room + 1, none)
  loads[0] = List<Size>()
  for family in families {
    for total in reverse sizes[family]..=room {
      if loads[total] is none and loads[total - sizes[family]] is some(others) {
        loads[total] = others + [family]
      }
    }
  }

  loads.filter_map(load => load).last() else []
}
