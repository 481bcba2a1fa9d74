// The highway from above. Each bus has a lane to itself, so that none is hidden behind another.
import icons { Icon }
import ../console
import ../proposal
import ../rules/bus { Bus, boarding_minutes, overflow_minutes }
import ../rules/driver { rest_minutes }
import ../rules/forecast { Journey }
import ../rules/route { Stop, meeting_point, origin }
import ../words
import ./scenery { Scenery, horizon, width }

const least_pixels = 840
const lane_height = 19
const bay_width = 16

fn x_of(position: Int) -> F64 { 70.0 + F64(position) / F64(route.steps_per_km) * 1.65 }

fn x_of_stop(stop: Stop) -> F64 { x_of(route.position(stop)) }

pub view Road() {
  live verge = horizon + console.trip.buses.size * lane_height + 8
  live followed = console.trip.buses.get(console.selected)?.position() else 0

  // On a phone the road scrolls sideways, and this keeps the selected bus in view.
  task follow_bus {
    restart on @followed

    middle = x_of(@followed).to_int_clamped(0, width) * least_pixels / width
    Window.scroll("road", max(0, middle - Window.size().0 / 2), 0)
  }

  <div id="road" class="road">
    <svg
      viewBox="0 0 {width} {@verge + 44}"
      style.min-width="{least_pixels}px"
      role="group"
      aria-label="The road"
    >
      <Scenery time={console.setup.start + console.now}/>
      <rect class="asphalt" y={horizon} width={width} height={@verge - horizon}/>
      for stop in origin..=meeting_point { <Roadside stop={stop} verge={@verge}/> }
      for id, bus in console.trip.buses key id {
        journey = console.night.journeys.get(id) else continue
        <Lane id={id} bus={bus} journey={journey}/>
      }
      <Deadlines y={@verge}/>
    </svg>
  </div>
  <ul class="legend">
    <li><i class="in_bay"></i>"Rest in a bay, {rest_minutes} min"</li>
    <li><i class="overflow"></i>"Overflow, {overflow_minutes} min"</li>
    <li><i class="boarding"></i>"Pickup, {boarding_minutes} min"</li>
    <li class="tight"><Icon name={icons.triangle_alert}/>"Due to leave later than is safe"</li>
  </ul>
}

view Roadside(stop: Stop, verge: Int) {
  <g transform="translate({x_of_stop(stop)} 0)">
    <line class="post" class.finish={stop == meeting_point} y1={horizon} y2={verge}/>
    <text class="town" y="101">{route.name(stop)}</text>
    if stop == origin {
      <text class="caption" y="118">"First bus {console.time(0)}"</text>
    } else if stop == meeting_point {
      <text class="caption" y="118">"Escort {console.time(console.escort)}"</text>
      <path d="M-15 146v-6l5-1 4-5h11l4 5 6 1v6z" fill="#e9eefb"/>
      <path d="M-4 132h4" stroke="#ff5b64" stroke-width="3"/>
      <path d="M0 132h4" stroke="#4aa8ff" stroke-width="3"/>
      <path d="M-8 146h0M8 146h0" stroke="#050912" stroke-width="6" stroke-linecap="round"/>
    } else {
      <Bays stop={stop}/>
    }
  </g>
}

view Bays(stop: Stop) {
  live parked = console.trip.buses.count(bus => bus.is_in_bay_at(stop))
  live outside = console.trip.buses.count(bus => bus.is_overflowing_at(stop))
  live left = -route.bays(stop) * bay_width / 2

  <g role="img" aria-label="{route.name(stop)}: {@parked} of {route.bays(stop)} bays taken">
    <path class="canopy" class.full={@outside > 0} d="M{@left - 4} 114l5-6H{-@left - 1}l5 6z"/>
    for bay in 0..route.bays(stop) {
      <rect
        class="bay"
        class.taken={bay < @parked}
        x={@left + bay * bay_width + 2}
        y="117"
        width="12"
        height="14"
        rx="2"
      />
    }
  </g>
  if @outside > 0 {
    <text class="overflow-count" y="145">"+{@outside} overflow"</text>
  }
}

view Lane(id: Size, bus: Bus, journey: Journey) {
  live is_selected = id == console.selected

  <g
    class="lane"
    class.selected={@is_selected}
    transform="translate(0 {horizon + 14 + id * lane_height})"
    role="button"
    tabindex="0"
    aria-label={words.bus(id)}
    aria-pressed={@is_selected}
    on.click={console.select(id)}
    on.keydown.enter={console.select(id)}
    on.keydown.space.prevent={console.select(id)}
  >
    <rect class="strip" y="-9.5" width={width} height={lane_height}/>
    <line class="marking" x2={width} y1="9.5" y2="9.5"/>
    <text class="lane-number" x="16" y="4">"{id + 1}"</text>
    for visit in journey.visits key visit.stop {
      if visit.rest != :no_rest {
        <circle class="rest {visit.rest.name}" cx={x_of_stop(visit.stop)} r="4.5"/>
      }
    }
    if not bus.is_broken {
      for point in bus.pickups { <path class="call" d="M{x_of(point)} -6l6 6-6 6-6-6z"/> }
    }
    for ride in proposal.offer?.rides else [] key (ride.bus, ride.point) {
      if ride.bus != id { continue }
      <path class="offered" d="M{x_of(bus.position())} 0H{x_of(ride.point)}l6-6 6 6-6 6-6-6"/>
    }
    <Coach id={id} bus={bus}/>
    <Arrival journey={journey}/>
  </g>
}

// The front of the bus is at its position.
view Coach(id: Size, bus: Bus) {
  <g class="coach {bus.activity().name}" style.translate="{x_of(bus.position())}px">
    <path class="beam" d="M0 1l26-6v12L0 4z"/>
    <path class="body" d="M-42-8.5H-4q4 0 4 6V7H-44V-6.5q0-2 2-2"/>
    <path class="windows" d="M-20-4H-1"/>
    <path class="wheels" d="M-35 8h0M-8 8h0"/>
    <text x="-32.5" y="4.3">"{id + 1}"</text>
  </g>
}

view Arrival(journey: Journey) {
  late = journey.minutes_late(console.escort)

  <text class="arrival" class.late={late > 0 or journey.arrival is none} x="1004" y="4">
    match journey.arrival {
      none => "broken down"
      some(minute) if late > 0 => "{console.time(minute)} · {late} late"
      some(minute) => "{console.time(minute)}"
    }
  </text>
}

// The selected bus's latest safe departure, under each stop.
view Deadlines(y: Int) {
  journey = console.night.journeys.get(console.selected) else return

  <text class="deadlines" x="16" y={y + 16}>
    "Latest safe departure for {words.bus(console.selected)}"
  </text>
  for visit in journey.visits key visit.stop {
    departure = visit.departure else continue
    <text
      class="leave-by"
      class.unsafe={not departure.is_safe()}
      x={x_of_stop(visit.stop)}
      y={y + 35}
    >
      {console.time(departure.latest_safe)}
    </text>
  }
}
