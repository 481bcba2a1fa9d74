// Where every passenger is, at the minute on the clock.
import fields
import icons { Icon }
import extra/data_table { DataTable }
import ../console
import ../playback
import ../rules/manifest { Family }
import ../rules/route
import ../rules/spreadsheet
import ../words
import ./relative { RelativeDialog }

data Row { id: Size, surname: Text, members: Text, size: Int, place: Text, status: Text }
Row is fields.Fields

fn row_of(id: Size) -> Row {
  family = console.trip.manifest.families[id]
  booking = console.bookings[id]
  Row {
    id,
    surname: if booking.surname.is_empty() { booking.label() } else { booking.surname },
    members: booking.members.join(", "),
    size: family.size,
    place: match family.place {
      :on_bus(bus) => words.bus(bus)
      :at_stop(stop) => "{route.name(stop)} stop"
    },
    status: status(family, booking.bus),
  }
}

fn status(family: Family, booked: Size) -> Text {
  if family.pickup is some(bus) { return "Waiting for {words.bus(bus)}" }
  if console.trip.is_stranded(family) { return "Stranded" }
  if family.place == :on_bus(booked) { "As booked" } else { "Moved from {words.bus(booked)}" }
}

fn download() {
  Files.download(
    Files.from_bytes("passengers.csv", "text/csv", spreadsheet.write(console.bookings))
  )
}

pub view Passengers() {
  var adding_to: Size? = none
  live families = console.trip.manifest.families
  live at_stops =
    @families.filter(family => family.place is :at_stop(_)).sum(family => Int(family.size))
  live on_buses =
    List.filled_by(console.trip.buses.size, bus => console.trip.manifest.aboard(bus)).sum()
  live rows = List.filled_by(@families.size, id => row_of(id))
  live columns = [
    data_table.column("surname", "Family", cell_class: "wrap"),
    data_table.column("members", "Who", sortable: false, cell_class: "wrap"),
    data_table.column("size", "Seats", searchable: false),
    data_table.column("place", "Where", filter: true),
    data_table.column("status", "Status", filter: true),
    data_table.actions_column("Late ticket", width: 140),
  ]
  live table = data_table.table(@rows, row => "{row.id}", @columns, default_sort: "surname")

  fn add_relative(family: Size) {
    playback.pause()
    @adding_to = family
  }

  <div class="row">
    <p class="head-count muted">
      "Head count at {console.time(console.now)}: {@on_buses} on buses and {@at_stops} at stops."
    </p>
    <button class="end" on.click={download()}>
      <Icon name={icons.download}/> "Download the list"
    </button>
  </div>
  <DataTable table={@table} label="Passengers">
    view cell(row, field) {
      if field == "actions" {
        <button
          class="small"
          aria-label="Add a relative to {row.surname}, {row.place}"
          on.click={add_relative(row.id)}
        >
          "Add a relative"
        </button>
      } else {
        "{@table.cell_text(row, field)}"
      }
    }
  </DataTable>
  if @adding_to is some(family) {
    <RelativeDialog family={family} on.close={@adding_to = none}/>
  }
}
