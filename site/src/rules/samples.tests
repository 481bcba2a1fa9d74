import ./bus { Bus }
import ./manifest { FamilySize }
import ./trip { Trip }

pub const short_list = """
  Nome;Telefone;Família;Ônibus
  Ana;1;Silva;
  Bruno;2;;
  Caio;3; silva ;3
  Ana;4;Conceição;
  ;;;
  Davi;5;CONCEIÇÃO;
  Elisa;6;Conceição;
  "Ana; a prima";7;;
  Bruno;8;;
  """

// Buses that do 60 km/h and leave ten minutes apart, each with families of the given sizes.
pub fn caravan(loads: [List<FamilySize>], after_minutes: Int = 0) -> Trip {
  var trip = Trip(List.filled_by(loads.size, id => Bus(60, leaves_in: 10 * id)))
  for bus, sizes in loads {
    for size in sizes { expect trip.book(size, bus) }
  }

  run(edit trip, after_minutes)
  trip
}

pub fn run(edit trip: Trip, minutes: Int) {
  for _ in 0..minutes { trip.tick() }
}
