// Asks who is coming with a family, and sells them a late ticket.
import unicode
import widgets/dialog
import widgets/toasts
import ../console
import ../rules/late_ticket { Refusal, Ticket }
import ../rules/manifest { seats }
import ../words

pub view RelativeDialog(family: Size, on.close) {
  // This keeps the booking that she chose, since another tab may put a different one in its place.
  var ticket = Ticket { family, chosen: console.bookings[family], name: "" }
  var refusal: Refusal? = none

  fn sell() {
    console.sell(@ticket) catch reason {
      @refusal = reason
      return Window.focus(
        if reason is :no_surname | :surname_taken(_) { "surname" } else { "relative" }
      )
    }

    toasts.show(
      "{unicode.trim(@ticket.name)} has joined the {console.bookings[family].label()}.",
      kind: :success,
    )
    on.close()
  }

  <dialog.Dialog aria-label="Add a relative" on.close={on.close()}>
    <form on.submit={sell()}>
      <h2>"Add a relative"</h2>
      <p class="family muted">
        "{@ticket.chosen.label()}, booked on {words.bus(@ticket.chosen.bus)}"
      </p>
      <label>
        "Name"
        <input id="relative" autofocus autocomplete="off" value={edit @ticket.name}/>
      </label>
      if @ticket.chosen.surname.is_empty() {
        <label>
          "Family name"
          <input
            id="surname"
            aria-label="Family name"
            autocomplete="off"
            value={edit @ticket.surname}
          />
          <small>"{@ticket.chosen.label()} was traveling alone, and has no family name yet."</small>
        </label>
      }
      if @refusal is some(reason) { <p class="trouble" role="alert">{describe(reason)}</p> }
      <footer>
        <button type="button" on.click={on.close()}>"Cancel"</button>
        <button class="primary">"Add"</button>
      </footer>
    </form>
  </dialog.Dialog>
}

fn describe(refusal: Refusal) -> Text {
  match refusal {
    :family_changed => "Another tab has changed this family. Cancel, and choose it again."
    :no_name => "The relative needs a name."
    :no_surname => "The family needs a name."
    :surname_taken(surname) => "Another family is called {surname}. Choose a different name."
    :bus_full(bus) => "{words.bus(bus)} is full: all {seats} of its seats are booked."
    :rescue_full(minute, bus) => "The rescue sent at {console.time(minute)} fills {bus.map(id => words.bus(id)) else "a bus"}, so one more passenger would leave somebody stranded."
  }
}
