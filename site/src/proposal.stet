// The rescue that's on offer. The panel describes it, and the road draws it.
import ./console
import ./playback
import ./rules/outcome { Outcome }
import ./rules/rescue { Rescue }
import ./rules/rides { Ride }

pub data Offer { rescue: Rescue, rides: List<Ride>, outcome: Outcome }

pub var only_relief = false

pub live fans_without_seats = console.trip.manifest.families.sum(family => {
  if console.trip.needs_seats(family) { Int(family.size) } else { 0 }
})

// An offer is out of date a minute later, so there's none while the clock runs.
pub live offer: Offer? = if @fans_without_seats == 0 or playback.is_playing {
  none
} else {
  make_offer()
}

fn make_offer() -> Offer {
  proposed = rescue.propose(console.trip, console.now, console.escort, @only_relief)
  night = console.preview(:rescue(proposed))
  Offer {
    rescue: proposed,
    rides: rides.coming(night, console.now),
    outcome: Outcome(night, console.escort),
  }
}

pub fn use_only_relief(is_wanted: Bool) { @only_relief = is_wanted }

pub fn accept() {
  console.make(:rescue(@offer?.rescue else return))
  @only_relief = false
}
