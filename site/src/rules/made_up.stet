// Invents the passengers, until she loads the club's own list. They're the same each time for the
// same number of tickets, which matters because a saved rescue names families by their place.
import random
import ./club { Booking, FansPerBus, bus_count }
import ./manifest { seats }

// How far each bus's bookings are from the average. Each has its opposite, so they add up to
// nothing.
const load_differences = [-1, 2, 0, -3, 1, 3, -2, 0, 2, -1, 1, -2]
const family_sizes = [1, 1, 1, 2, 2, 2, 3, 3, 4, 4, 5, 6]

const first_names = """
  Ana Beatriz Bruno Caio Camila Carlos Cida Clara Davi Diego Edson Elisa Fábio Flávia Gabriel Gilberto
  Helena Igor Iara João Jorge Júlia Larissa Leandro Lúcia Luiz Marcos Marta Mateus Nair Otávio Paula
  Pedro Rafael Raquel Renata Sérgio Sônia Tiago Vitória Wagner Yasmin Zeca
  """
const surnames = """
  Almeida Araújo Barbosa Cardoso Carvalho Conceição Costa Dias Ferreira Gomes Lima Machado Martins
  Mendes Moreira Nascimento Nunes Pereira Ribeiro Rocha Santos Silva Souza Teixeira
  """

pub fn families(fans_per_bus: FansPerBus) -> List<Booking> {
  var rng = random.new(381), all = List<Booking>(), names = double_surnames()
  rng.shuffle(edit names)
  given: List<Text> = first_names.words().list().map(name => "{name}")
  leeway = seats - fans_per_bus
  for bus in 0..bus_count {
    var tickets = fans_per_bus + load_differences[bus].clamp(-leeway, leeway)
    while tickets > 0 {
      size = min(tickets, family_sizes[rng.below(family_sizes.size)])
      all.push(Booking { surname: names[all.size], members: rng.sample(given, size), bus })
      tickets -= size
    }
  }

  all
}

// There are more of these than seats in the caravan, so no two families share one.
fn double_surnames() -> List<Text> {
  names = surnames.words().list()
  names.flat_map(first => names.filter(last => last != first).map(last => "{first} {last}"))
}

test "every ticket is on a bus, under a name of its own" {
  fans_per_bus = each(20..=seats)
  booked = families(fans_per_bus)
  expect club.line_up(booked).manifest.fans() == bus_count * fans_per_bus
  expect Set.of(booked.map(booking => booking.label())).size == booked.size
}
