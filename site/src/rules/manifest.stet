// Who is where. A passenger has no place apart from their family's, and a family has exactly one,
// so there's no way to write down a lost passenger or a split family. A lone fan is a family of
// one.
import ./route { Stop }

pub const seats = 44

pub type Place = on_bus(Size) | at_stop(Stop)
pub type FamilySize = Int where 1 <= it <= seats

// `pickup` is the bus that is keeping seats for a stranded family.
pub data Family { size: FamilySize, place: Place, pickup: Size? = none }

fn Family.seats_used_on(self, bus: Size) -> Int {
  if @place == :on_bus(bus) { @size } else { 0 }
}

fn Family.seats_taken_on(self, bus: Size) -> Int {
  if @place == :on_bus(bus) or @pickup == bus { @size } else { 0 }
}

pub type Manifest { pub readonly families: List<Family> = [] }
  // No bus is overfilled, even once it has picked up everyone that it's keeping seats for.
  claim every bus: Size { @families.sum(family => family.seats_taken_on(bus)) <= seats }

pub fn Manifest.new() -> Manifest { Manifest {} }

pub fn Manifest.fans(self) -> Int { @families.sum(family => Int(family.size)) }

pub fn Manifest.aboard(self, bus: Size) -> Int {
  claim result <= seats

  @families.sum(family => family.seats_used_on(bus))
}

// The fans that a bus will bring in: those aboard, and those that it's keeping seats for.
pub fn Manifest.load(self, bus: Size) -> Int { @families.sum(family => family.seats_taken_on(bus)) }

// The seats that are neither sat in nor kept for anyone.
pub fn Manifest.spare(self, bus: Size) -> Int { seats - @load(bus) }

// Adds a family, if the bus has room for all of it.
pub fn Manifest.book(edit self, size: FamilySize, bus: Size) -> Bool {
  claim result == (size <= old @spare(bus))

  if size > @spare(bus) { return false }
  @families.push(Family { size, place: :on_bus(bus) })
  true
}

// Whether two manifests have the same families, each of the same size.
pub spec fn has_same_people(before: Manifest, after: Manifest) -> Bool {
  after.families.size == before.families.size
    and every id in 0..before.families.size { after.families[id].size == before.families[id].size }
}

// Keeps seats for a whole family, if the bus has them.
pub fn Manifest.reserve(edit self, id: Size, bus: Size) -> Bool {
  require id < @families.size
  claim has_same_people(old self, self)
  claim result == old (@families[id].size <= @spare(bus))
  claim every other in 0..@families.size { @families[other].place == (old @families)[other].place }

  if @families[id].size > @spare(bus) { return false }
  @families[id].pickup = bus
  true
}

// Moves a family, and nobody else, into the seats that were kept for it.
pub fn Manifest.board(edit self, id: Size) {
  require id < @families.size
  claim has_same_people(old self, self)
  claim if old @families[id].pickup is some(bus) { @families[id].place == :on_bus(bus) }
  claim every other in 0..@families.size {
    other == id or @families[other] == (old @families)[other]
  }

  bus = @families[id].pickup else return
  @families[id] = Family { size: @families[id].size, place: :on_bus(bus) }
}

// Takes a bus out of service. It picks nobody up, and if it's at a stop, its fans get off there.
pub fn Manifest.abandon(edit self, bus: Size, stop: Stop?) {
  claim has_same_people(old self, self)
  claim every id in 0..@families.size {
    @families[id].place == (old @families)[id].place or @families[id].place is :at_stop(_)
  }

  for edit family in @families {
    if family.pickup == bus { family.pickup = none }
    if family.place == :on_bus(bus) and stop is some(here) { family.place = :at_stop(here) }
  }
}
