// Every rest of the night, by stop and by hour. A stop has a row for each bay, and the rests that
// overflow pile up under those.
import ../console
import ../rules/forecast { Visit }
import ../rules/route { Stop, meeting_point }
import ../words

const width = 1000
const left = 110.0
const row_height = 14

data Block { key bus: Size, visit: Visit, row: Int = 0 }

// Each rest takes the first row of its kind that's free when it begins.
fn blocks_at(stop: Stop) -> List<Block> {
  var blocks = List<Block>(), free_from = Map<Int, Int>()
  for bus, journey in console.night.journeys {
    if journey.visit(stop) is some(visit) and visit.rest != :no_rest {
      blocks.push(Block { bus, visit })
    }
  }

  blocks.sort_by(block => block.visit.arrives)
  for edit block in blocks {
    if block.visit.rest == :overflow { block.row = route.bays(stop) }
    while (free_from.get(block.row) else 0) > block.visit.arrives { block.row += 1 }
    free_from[block.row] = block.visit.rest_ends
  }

  blocks
}

// The forecast can outlast the slider, since a later event may cut the night short.
live end = max(console.end, console.night.last_minute())

fn x_of(minute: Int) -> F64 { left + F64(minute) / F64(@end) * (F64(width) - left - 20.0) }

// The minutes at which the clock shows a whole hour.
live hours = List
  .filled_by(@end + 1, minute => minute)
  .filter(minute => (console.setup.start + minute) % 60 == 0)

pub view RestChart() {
  <p class="muted">
    "Each block is a bus at rest. The shaded rows are a stop's bays, and red blocks found none free."
  </p>
  <div class="chart">
    <svg viewBox="0 0 {width} 18" aria-hidden="true">
      for minute in @hours {
        <text class="hour" x={x_of(minute)} y="12">{console.time(minute)}</text>
      }
    </svg>
    for stop in 1..meeting_point { <StopRows stop={stop}/> }
  </div>
}

view StopRows(stop: Stop) {
  live blocks = blocks_at(stop)
  live rows = max(route.bays(stop), @blocks.map(block => block.row + 1).max() else 0)
  live height = @rows * row_height + 10

  <svg viewBox="0 0 {width} {@height}" role="group" aria-label="Rests at {route.name(stop)}">
    <text class="name" y="11">{route.name(stop)}</text>
    <text y="25">"{route.bays(stop)} bays"</text>
    for bay in 0..route.bays(stop) {
      <rect
        class="track"
        x={left}
        y={bay * row_height}
        width={F64(width) - left}
        height={row_height - 1}
      />
    }
    for minute in @hours { <path class="grid" d="M{x_of(minute)} 0V{@height}"/> }
    for block in @blocks { <RestBlock block={block}/> }
    <path class="now" d="M{x_of(console.now)} 0V{@height}"/>
  </svg>
}

view RestBlock(block: Block) {
  (from, to) = (block.visit.arrives, block.visit.rest_ends)
  label = "{words.bus(block.bus)}, {console.time(from)} to {console.time(to)}"

  <g class="block {block.visit.rest.name}" role="img" aria-label={label} data-tip={label}>
    <rect
      x={x_of(from)}
      y={block.row * row_height}
      width={x_of(to) - x_of(from)}
      height={row_height - 1}
      rx="3"
    />
    <text x={x_of(from) + 5.0} y={block.row * row_height + 10}>"{block.bus + 1}"</text>
  </g>
}
