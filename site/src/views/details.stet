// The tabs under the road.
import widgets/tabs
import ./departures { Departures }
import ./passengers { Passengers }
import ./rest_chart { RestChart }

table Detail | label: Str {
  departures | "Safe departures"
  stops      | "Rest stops"
  passengers | "Passengers"
}

pub view Details() {
  var shown = Detail.departures

  <section class="panel stack" aria-label="Details">
    <tabs.Tabs
      id="details"
      aria-label="Details"
      items={Detail.all}
      selected={@shown}
      on.select={@shown = value}
    >
      view label(detail) { {detail.label} }
    </tabs.Tabs>
    <tabs.Panel id="details" class="stack">
      match @shown {
        :departures => <Departures/>
        :stops => <RestChart/>
        :passengers => <Passengers/>
      }
    </tabs.Panel>
  </section>
}
