// The latest safe departure of every bus from every stop. Pressing one adds or drops a rest there.
import fields
import icons { Icon }
import extra/data_table
import widgets/toasts
import ../console
import ../rules/bus { overflow_minutes }
import ../rules/driver { max_wheel_minutes }
import ../rules/forecast { Visit }
import ../rules/route { Stop, meeting_point, origin }
import ../words

data Row { number: Int, arrival: Int? }
Row is fields.Fields

// A stop's column is named by its number.
fn columns() -> List<data_table.Column> {
  stops = List.filled_by(
    meeting_point,
    stop => data_table.column("{stop}", route.name(stop), has_data: false),
  )
  [data_table.column("number", "Bus")] + stops + [data_table.column("arrival", "Arrives")]
}

pub view Departures() {
  live journeys = console.night.journeys
  live rows =
    List.filled_by(@journeys.size, bus => Row { number: bus + 1, arrival: @journeys[bus].arrival })
  live table = data_table.table(@rows, row => "{row.number}", columns())

  <p class="muted">
    "The large time is the " <strong>"latest safe departure"</strong>
    ": leave by then, and the bus makes the escort even if every rest ahead overflows to {overflow_minutes} min. "
    "Under it is the forecast. Press a stop ahead of a bus to add or drop a rest."
  </p>
  <data_table.Table
    table={@table}
    label="Latest safe departures"
    cards={false}
    class="departures pin-first"
  >
    view cell(row, field) {
      match field {
        "number" => <strong>"{row.number}"</strong>
        "arrival" => <Arrival minute={row.arrival}/>
        else => if field.to_int() is some(stop) { <Cell bus={row.number - 1} stop={stop}/> }
      }
    }
  </data_table.Table>
  if @table.page_count > 1 { <data_table.Footer table={@table}/> }
}

view Arrival(minute: Int?) {
  match minute {
    none => <span class="trouble">"broken"</span>
    some(at) => <strong class={if at > console.escort { "trouble" } else { "safe" }}>
      {console.time(at)}
    </strong>
  }
}

view Cell(bus: Size, stop: Stop) {
  live found = console.night.journeys.get(bus)?.visit(stop)
  live is_ahead = console.trip.is_under_way(bus) and console.trip.buses[bus].stop < stop

  if @found is some(visit) and visit.departure is some(departure) {
    <button
      class="plain departure {visit.rest.name}"
      data-cell="{bus + 1}-{stop}"
      aria-pressed={visit.rest != :no_rest}
      disabled={not @is_ahead}
      on.click={
        if visit.rest == :no_rest {
          console.make(:add_rest(bus, stop))
        } else {
          drop_rest(bus, stop)
        }
      }
    >
      <strong>{console.time(departure.latest_safe)}</strong>
      <small class.tight={not departure.is_safe()}>
        "{verb(visit, departure.minute)} {console.time(departure.minute)}"
        if not departure.is_safe() { <Icon name={icons.triangle_alert}/> }
      </small>
      if not departure.is_safe() { <span class="sr-only">"which is too late to be safe"</span> }
    </button>
  } else {
    <span class="muted nothing">"–"</span>
  }
}

// A hold or a pickup can keep a bus at a stop after its rest is over.
fn verb(visit: Visit, departure: Int) -> Str {
  if visit.rest != :no_rest and visit.rest_ends == departure { return "rests to" }
  if departure > visit.arrives or visit.stop == origin { "leaves" } else { "passes" }
}

// The driver would take a required rest anyway, so this explains why it stays.
fn drop_rest(bus: Size, stop: Stop) {
  if console.preview(:drop_rest(bus, stop)).journeys[bus].visit(stop)?.rest == :no_rest {
    return console.make(:drop_rest(bus, stop))
  }

  limit = words.span(max_wheel_minutes)
  toasts.show(
    "This rest is required, or the driver would pass {limit} before {route.name(stop + 1)}.",
    kind: :warning,
  )
}
