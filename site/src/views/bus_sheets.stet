// A sheet for each bus's captain, as the night stands at the minute on the clock.
import fields
import icons { Icon }
import extra/data_table
import widgets/dialog
import ../console
import ../rules/club
import ../rules/rides { Ride }
import ../rules/route { meeting_point }
import ../rules/sheets { BusSheet, Call }
import ../words

pub view SheetsDialog(on.close) {
  live all = sheets.draw_up(console.night, console.now)

  <dialog.Dialog class="sheets" aria-label="Bus sheets" on.close={on.close()}>
    <div class="row toolbar">
      <h2>"Bus sheets at {console.time(console.now)}"</h2>
      <button class="end" on.click={on.close()}>"Close"</button>
      <button class="primary" autofocus on.click={Window.print()}>
        <Icon name={icons.printer}/> "Print"
      </button>
    </div>
    for id, sheet in @all.buses key id { <Sheet id={id} sheet={sheet}/> }
    if @all.standing.any(families => not families.is_empty()) {
      <article class="sheet light" aria-label="Sheet for the stops">
        <Title text="Fans standing at stops"/>
        for stop, families in @all.standing key stop {
          if not families.is_empty() { <Roll title={route.name(stop)} families={families}/> }
        }
      </article>
    }
  </dialog.Dialog>
}

view Sheet(id: Size, sheet: BusSheet) {
  <article class="sheet light" aria-label="Sheet for {words.bus(id)}">
    <Title text={words.marked_bus(id)}/>
    if not sheet.ahead.is_empty() { <Stops ahead={sheet.ahead}/> }
    <div class="notes">
      <p class="ending">{ending(id)}</p>
      if sheet.ahead.any(call => call.rest != :no_rest) {
        <p class="reminder">"Never cut a rest short, even if the bus is late."</p>
      }
    </div>
    if not sheet.pickups.is_empty() { <Pickups all={sheet.pickups}/> }
    <Roll title="Aboard" families={sheet.aboard}/>
  </article>
}

view Title(text: Str) {
  <header>
    <h3>{text}</h3>
    <p>"As at {console.time(console.now)} · The escort leaves at {console.time(console.escort)}"</p>
  </header>
}

data Row { stop: Text, leaves: Text, safe: Text, rest: Text }
Row is fields.Fields

const columns: List<data_table.Column> = [
  data_table.column("stop", "Stop", sortable: false),
  data_table.column("leaves", "Forecast departure", sortable: false),
  data_table.column("safe", "Latest safe departure", sortable: false),
  data_table.column("rest", "Rest", sortable: false),
]

view Stops(ahead: List<Call>) {
  live rows = ahead.map(call => row_of(call))
  live table = data_table.table(@rows, row => row.stop, columns)

  <data_table.Table table={@table} label="Stops ahead" cards={false} class="stops"/>
}

fn row_of(call: Call) -> Row {
  Row {
    stop: route.name(call.stop),
    leaves: console.time(call.leaves),
    safe: call.latest_safe.map(minute => console.time(minute)) else "Rest first",
    rest: match call.rest {
      :no_rest => ""
      :in_bay => "Until {console.time(call.rest_ends)}"
      :overflow => "Until {console.time(call.rest_ends)}, with no bay"
    },
  }
}

fn ending(bus: Size) -> Text {
  arrival = console.night.journeys[bus].arrival
    else return "Broke down at {words.point(console.trip.buses[bus].position())}."
  verb = if arrival > console.now { "Arrives" } else { "Arrived" }
  late = if arrival > console.escort { ", after the escort has left" } else { "" }
  "{verb} at {route.name(meeting_point)} at {console.time(arrival)}{late}."
}

view Pickups(all: List<Ride>) {
  <h4>"Pickups to come"</h4>
  for ride in all key ride.point {
    families = ride.families.map(id => words.family_and_size(console.bookings[id]))
    <p class="call">
      <strong>
        "Pick up {ride.fans} at {words.point(ride.point)}, by {console.time(ride.aboard_by)}:"
      </strong>
      " {families.join(", ")}"
    </p>
  }
}

// Lone fans share one heading, so that a bus full of them still fits on its page.
view Roll(title: Str, families: List<Size>) {
  live booked = families.map(id => console.bookings[id])
  live alone = @booked.filter(booking => booking.members.size == 1)

  <section class="roll">
    <h4>"{title} · Head count: {club.head_count(@booked)}"</h4>
    <div class="names">
      for i, booking in @booked key i {
        if booking.members.size > 1 { <Group title={booking.surname} names={booking.members}/> }
      }
      if not @alone.is_empty() {
        <Group title="Traveling alone" names={@alone.map(booking => booking.label())}/>
      }
    </div>
  </section>
}

view Group(title: Str, names: List<Text>) {
  <div class="group" class.few={names.size <= 6}>
    <h5>{title}</h5>
    <ul>
      for i, name in names key i { <li><span class="box"></span>{name}</li> }
    </ul>
  </div>
}
