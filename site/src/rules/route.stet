// The Fernão Dias highway, from Belo Horizonte to the edge of São Paulo. The towns are real, the
// distances are rounded, and the bays are made up.

data Town { name: Text, km: Int, bays: Int }

const towns = [
  Town { name: "Belo Horizonte", km: 0, bays: 0 },
  Town { name: "Itaguara", km: 95, bays: 4 },
  Town { name: "Oliveira", km: 155, bays: 5 },
  Town { name: "Perdões", km: 215, bays: 3 },
  Town { name: "Três Corações", km: 300, bays: 3 },
  Town { name: "São Gonçalo", km: 350, bays: 3 },
  Town { name: "Pouso Alegre", km: 400, bays: 4 },
  Town { name: "Extrema", km: 480, bays: 2 },
  Town { name: "Mairiporã", km: 560, bays: 0 },
]

pub const origin = 0
pub const meeting_point = 8
pub const longest_leg = 95  // In minutes.

// A distance along the road is in sixtieths of a kilometer, so that a bus at 70 km/h covers exactly
// 70 of them in a minute.
pub const steps_per_km = 60

pub type Stop = Int where origin <= it <= meeting_point

// An average for the whole road, in km/h.
pub type Speed = Int where 60 <= it <= 90

pub fn name(stop: Stop) -> Text { towns[stop].name }

pub fn km(stop: Stop) -> Int { towns[stop].km }

// How many buses can rest at a stop before it overflows.
pub fn bays(stop: Stop) -> Int { towns[stop].bays }

pub fn position(stop: Stop) -> Int { km(stop) * steps_per_km }

// The last stop that is at or before a point on the road.
pub fn stop_before(point: Int) -> Stop {
  for stop in reverse origin..=meeting_point {
    if position(stop) <= point { return stop }
  }

  origin
}

// The minutes of driving from a stop to the next one, rounded up.
pub fn leg_minutes(from: Stop, speed: Speed) -> Int {
  claim if from == meeting_point { result == 0 } else { 1 <= result <= longest_leg }

  if from == meeting_point { return 0 }
  (position(from + 1) - position(from)).ceil_div(speed)
}

expect leg_minutes(origin, 60) == 95
expect leg_minutes(origin, 70) == 82
expect stop_before(95 * steps_per_km - 1) == origin
expect name(stop_before(95 * steps_per_km)) == "Itaguara"
