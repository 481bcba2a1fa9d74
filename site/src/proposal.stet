// The rescue that's on offer. The panel describes it, and the road draws it.
import ./console
import ./playback
import ./rules/outcome { Outcome }
import ./rules/rescue { Options, Rescue }
import ./rules/rides { Ride }

pub data Offer { rescue: Rescue, rides: List<Ride>, outcome: Outcome }

var wants_only_relief = false

pub live fans_without_seats = console.trip.manifest.families.sum(family => {
  if console.trip.needs_seats(family) { Int(family.size) } else { 0 }
})

// An offer is out of date a minute later, so there's none while the clock runs.
pub live options: Options? = if @fans_without_seats == 0 or playback.is_playing {
  none
} else {
  rescue.propose(console.trip, console.now, console.escort, console.relief_left)
}

pub live only_relief = @wants_only_relief and @options?.only_relief is not none

pub live offer: Offer? = if @options is some(options) {
  plan = if @only_relief and options.only_relief is some(other) { other } else { options.proposed }
  make_offer(plan.rescue)
} else {
  none
}

fn make_offer(chosen: Rescue) -> Offer {
  night = console.preview(:rescue(chosen))
  Offer {
    rescue: chosen,
    rides: rides.coming(night, console.now),
    outcome: Outcome(night, console.escort),
  }
}

pub fn use_only_relief(is_wanted: Bool) { @wants_only_relief = is_wanted }

pub fn accept() {
  console.make(:rescue(@offer?.rescue else return))
  @wants_only_relief = false
}
