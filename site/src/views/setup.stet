// The trip's hours and its crowd. Nothing changes until the form is applied.
import widgets/dialog
import ../console
import ../rules/club { EscortTime, FansPerBus, Setup, StartTime, bus_count }
import ../rules/manifest { seats }
import ../words

pub view SetupDialog(on.close) {
  // A slider follows the saved setup until she moves it, since another tab may change that.
  var moved_start: StartTime? = none
  var moved_escort: EscortTime? = none
  var moved_fans: FansPerBus? = none
  live start: StartTime = @moved_start else console.setup.start
  live escort: EscortTime = @moved_escort else console.setup.escort
  live fans_per_bus: FansPerBus = @moved_fans else console.setup.fans_per_bus

  fn apply() {
    console.set_up(Setup { start: @start, escort: @escort, fans_per_bus: @fans_per_bus })
    on.close()
  }

  <dialog.Dialog aria-label="The trip" on.close={on.close()}>
    <form on.submit={apply()}>
      <h2>"The trip"</h2>
      <label>
        <span>"The first bus leaves at " <strong>{words.clock(@start)}</strong></span>
        <input
          type="range"
          aria-label="First bus"
          aria-valuetext={words.clock(@start)}
          min={club.earliest_start}
          max={club.latest_start}
          step="5"
          value={@start}
          on.input={@moved_start = value}
        />
      </label>
      <label>
        <span>"The escort leaves at " <strong>{words.clock(@escort)}</strong></span>
        <input
          type="range"
          aria-label="Escort"
          aria-valuetext={words.clock(@escort)}
          min={club.earliest_escort}
          max={club.latest_escort}
          step="5"
          value={@escort}
          on.input={@moved_escort = value}
        />
      </label>
      <label>
        <span>
          <strong>"{@fans_per_bus * bus_count}"</strong> " tickets are sold, of {seats * bus_count}"
        </span>
        <input
          type="range"
          aria-label="Tickets"
          aria-valuetext="{@fans_per_bus * bus_count}"
          min={club.fewest_per_bus}
          max={seats}
          value={@fans_per_bus}
          on.input={@moved_fans = value}
        />
        <small>"Changing the tickets brings different families, so the night starts over."</small>
      </label>
      <footer>
        <button type="button" on.click={on.close()}>"Cancel"</button>
        <button class="primary">"Apply"</button>
      </footer>
    </form>
  </dialog.Dialog>
}
