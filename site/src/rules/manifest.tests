// Bus 0 has four seats to spare, and bus 1 has families of three and two.
fn sample() -> Manifest {
  var manifest = Manifest()
  for (size, bus) in [(40, 0), (3, 1), (2, 1)] { _ = manifest.book(size, bus) }
  manifest
}

test "a bus can be filled, and not overfilled" {
  var manifest = sample()
  expect not manifest.book(5, 0)
  expect manifest.book(4, 0)
  expect manifest.aboard(0) == 44 and manifest.fans() == 49
}

test "seats that are kept for one family can't be promised to another" {
  var manifest = sample()
  expect manifest.reserve(1, 0)
  expect not manifest.reserve(2, 0)
  expect (manifest.aboard(0), manifest.spare(0)) == (40, 1)
  manifest.board(1)
  expect (manifest.aboard(0), manifest.aboard(1)) == (43, 2)
}

test "a bus that's abandoned at a stop leaves its fans there, and picks nobody up" {
  var manifest = sample()
  _ = manifest.reserve(1, 0)
  manifest.abandon(0, 3)
  manifest.board(1)
  expect manifest.families.map(family => family.place) == [:at_stop(3), :on_bus(1), :on_bus(1)]
}
