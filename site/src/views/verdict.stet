// Whether the caravan makes its escort, and what to do about it.
import icons { Icon }
import widgets/toasts
import ../console
import ../rules/outcome { Outcome }
import ../rules/stagger
import ../words

pub view Verdict() {
  live outcome = console.outcome
  live is_in_trouble = @outcome.fans_stranded + @outcome.fans_late > 0
  live is_over = not @outcome.used_buses.any(bus => console.trip.is_under_way(bus))

  <section class="panel verdict" aria-label="Forecast">
    <div class="summary" role="status">
      <h2 class={if @is_in_trouble { "trouble" } else { "safe" }}>
        {headline(@outcome, @is_over)}
      </h2>
      <p class="muted">{advice(@outcome, @is_over)}</p>
    </div>
    <dl>
      <div>
        <dt>"Fans on time"</dt><dd>"{@outcome.fans_on_time} of {console.trip.manifest.fans()}"</dd>
      </div>
      <div>
        <dt>"Last bus in"</dt>
        <dd>{@outcome.last_arrival.map(minute => console.time(minute)) else "–"}</dd>
      </div>
      <div><dt>"First to last"</dt><dd>{@outcome.spread().map(words.span) else "–"}</dd></div>
      <div><dt>"Overflows"</dt><dd>"{@outcome.overflows}"</dd></div>
    </dl>
    <button
      class.primary={@outcome.fans_stranded == 0 and @outcome.fans_late > 0}
      disabled={not console.trip.buses.any(bus => bus.is_under_way())}
      on.click={stagger_rests()}
    >
      <Icon name={icons.shuffle}/> "Stagger the rests"
    </button>
  </section>
}

fn headline(outcome: Outcome, is_over: Bool) -> Text {
  escort = "the {console.time(console.escort)} escort"
  late = outcome.late_buses.size.with_noun("bus", "buses")
  if outcome.fans_stranded > 0 {
    return "{outcome.fans_stranded.with_noun("fan is", "fans are")} stranded"
  }

  if outcome.fans_late > 0 {
    return "{late} {if is_over { "missed" } else { "will miss" }} {escort}"
  }

  if is_over { "Chegamos! Everyone made {escort}" } else { "Everyone will make {escort}" }
}

fn advice(outcome: Outcome, is_over: Bool) -> Text {
  if outcome.fans_stranded > 0 { return "They stay where they are until you send a rescue." }
  if is_over { return "Wind the clock back to try the night another way." }
  if outcome.fans_late == 0 {
    if is_anyone_rescued() { return "The rescue gets everyone in on time." }
    return "Play the night, then pick a bus and break it down."
  }

  if outcome.overflows > 0 {
    return "When a stop has no bay free, a half-hour rest takes an hour."
  }

  "Drivers' rests can't be cut. Try an earlier start or a later escort."
}

// A bus that was empty when it broke down left nobody to rescue.
fn is_anyone_rescued() -> Bool {
  console.bookings.any(booking => console.trip.buses[booking.bus].is_broken)
}

fn stagger_rests() {
  orders = stagger.suggest(console.trip, console.now, console.escort)
  if orders.is_empty() { return toasts.show("No better plan was found from here.") }

  overflows = copy console.outcome.overflows
  is_reordered = orders.any(order => order.leaves_in != console.trip.buses[order.bus].leaves_in)
  if not console.make(:stagger(orders)) { return }
  order_note = if is_reordered { " The slowest buses now leave first." } else { "" }
  toasts.show(
    "Overflows: {overflows} before, {console.outcome.overflows} now.{order_note}",
    kind: :success,
  )
}
