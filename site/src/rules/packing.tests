type Heads = Int where 1 <= it <= 6
type Room = Int where 0 <= it <= 12

test "a family isn't seated across two buses" { expect pack([4], [3, 3]) == [none] }

test "two threes fill six seats better than a four" {
  expect pack([4, 3, 3], [6]) == [none, some(0), some(0)]
}

test "lone fans are saved for the gaps" {
  expect pack([1, 1, 2, 5], [6, 2, 1]).all(bus => bus is not none)
}

test "nobody is left out who would fit" (sizes: List<Heads>, rooms: List<Room>) {
  seating = pack(sizes.map(size => Int(size)), rooms.map(room => Int(room)))
  var left = rooms.map(room => Int(room))
  for family, seat in seating {
    if seat is some(bus) { left[bus] -= sizes[family] }
  }

  expect left.all(room => room >= 0)
  for family, seat in seating {
    expect seat is not none or left.all(room => room < sizes[family])
  }
}
