// The trip's hours and its crowd. Nothing changes until the form is applied.
import widgets/dialog
import ../console
import ../rules/club { EscortTime, FansPerBus, Setup, StartTime, bus_count }
import ../rules/manifest { seats }
import ../rules/missing { Passenger }
import ../words
import ./list_field { Draft, ListField }

pub view SetupDialog(on.close) {
  // A slider follows the saved setup until she moves it, since another tab may change that.
  var moved_start: StartTime? = none
  var moved_escort: EscortTime? = none
  var moved_fans: FansPerBus? = none
  live start: StartTime = @moved_start else console.setup.start
  live escort: EscortTime = @moved_escort else console.setup.escort
  live fans_per_bus: FansPerBus = @moved_fans else console.setup.fans_per_bus

  var draft = Draft {}
  var wants_made_up = false
  live reading = @draft.read()
  live kept_list = if @wants_made_up { none } else { console.setup.own_list }

  fn use_made_up() {
    (@wants_made_up, @draft) = (true, Draft {})
    Window.focus("tickets")
  }

  fn apply() {
    chosen = Setup {
      start: @start,
      escort: @escort,
      fans_per_bus: @fans_per_bus,
      own_list: @kept_list,
    }

    match @reading {
      :nothing => console.set_up(chosen)
      :ready(list) => console.load_list(Setup { ..chosen, own_list: list })
      :refused(_) => return
    }

    on.close()
  }

  <dialog.Dialog class="setup" aria-label="The trip" on.close={on.close()}>
    <form on.submit={apply()}>
      <h2>"The trip"</h2>
      <div class="columns">
        <div class="stack">
          <label>
            <span>"The first bus leaves at " <strong>{words.clock(@start)}</strong></span>
            <input
              type="range"
              aria-label="First bus"
              aria-valuetext={words.clock(@start)}
              min={club.earliest_start}
              max={club.latest_start}
              step="5"
              value={@start}
              on.input={@moved_start = value}
            />
          </label>
          <label>
            <span>"The escort leaves at " <strong>{words.clock(@escort)}</strong></span>
            <input
              type="range"
              aria-label="Escort"
              aria-valuetext={words.clock(@escort)}
              min={club.earliest_escort}
              max={club.latest_escort}
              step="5"
              value={@escort}
              on.input={@moved_escort = value}
            />
          </label>
          if @kept_list is some(list) {
            fans = club.head_count(list)
            <div class="row">
              <p>
                "Your list of "
                <strong>{fans.with_noun("passenger", "passengers")}</strong>
                " is in use."
              </p>
              <button type="button" on.click={use_made_up()}>"Use made-up passengers"</button>
            </div>
          } else {
            <label>
              <span>
                <strong>"{@fans_per_bus * bus_count}"</strong>
                " tickets are sold, of {seats * bus_count}"
              </span>
              <input
                type="range"
                id="tickets"
                aria-label="Tickets"
                aria-valuetext="{@fans_per_bus * bus_count}"
                min={club.fewest_per_bus}
                max={seats}
                disabled={@reading != :nothing}
                value={@fans_per_bus}
                on.input={@moved_fans = value}
              />
              <small>
                "Changing the tickets brings different families, so the night starts over."
              </small>
            </label>
          }
        </div>
        <ListField draft={edit @draft} reading={@reading}/>
      </div>
      if @reading is :ready(list) and console.setup.own_list is some(mine) {
        <Missing all={missing.left_off(mine, list)}/>
      }
      <footer>
        <button type="button" on.click={on.close()}>"Cancel"</button>
        <button class="primary" disabled={@reading is :refused(_)}>"Apply"</button>
      </footer>
    </form>
  </dialog.Dialog>
}

const most_named = 10

view Missing(all: List<Passenger>) {
  if all.is_empty() { return }

  count = all.size.with_noun("passenger is", "passengers are")
  seats_lost = if all.size == 1 { "their seat" } else { "their seats" }
  lead_in = if all.size > most_named { ". The first {most_named} are:" } else { ":" }

  <div class="missing" role="status">
    <p class="tight">"{count} missing from this list, and would lose {seats_lost}{lead_in}"</p>
    <ul>
      for i, fan in all[..min(all.size, most_named)] key i {
        <li>
          {fan.name} if not fan.surname.is_empty() { ", of {fan.surname}" }
        </li>
      }
    </ul>
  </div>
}
