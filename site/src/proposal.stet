// The rescue that's on offer. The panel describes it, and the road draws it.
import ./console
import ./playback
import ./rules/outcome { Outcome }
import ./rules/rescue { Choice, Options, Rescue }
import ./rules/rides { Ride }

pub data Offer { rescue: Rescue, rides: List<Ride>, outcome: Outcome }

var wanted = Choice.proposed

// Her choice was for the night as it stood. This follows the rehearsal itself, so it doesn't matter
// which control or tab changes that.
task forget_choice {
  restart on console.setup, console.events

  @wanted = :proposed
}

pub live fans_without_seats = console.trip.manifest.families.sum(family => {
  if console.trip.needs_seats(family) { Int(family.size) } else { 0 }
})

// An offer is out of date a minute later, so there's none while the clock runs.
pub live options: Options? = if @fans_without_seats == 0 or playback.is_playing {
  none
} else {
  rescue.propose(console.trip, console.now, console.escort, console.relief_left)
}

// What she asked for at one minute may not be on offer at another.
pub live choice: Choice = if @options?.get(@wanted) is none { :proposed } else { @wanted }
pub live offer: Offer? = @options?.get(@choice).map(plan => make_offer(plan.rescue))

fn make_offer(chosen: Rescue) -> Offer {
  night = console.preview(:rescue(chosen))
  Offer {
    rescue: chosen,
    rides: rides.coming(night, console.now),
    outcome: Outcome(night, console.escort),
  }
}

pub fn choose(picked: Choice) { @wanted = picked }

pub fn accept() {
  console.make(:rescue(@offer?.rescue else return))
  @wanted = :proposed
}
