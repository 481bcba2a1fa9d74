// A console for rehearsing a supporters' club's overnight trip to an away match.
import icons { Icon }
import widgets/toasts
import widgets/tooltips
import ./console
import ./keys { KeyHelp }
import ./playback
import ./views/bus_panel { BusPanel }
import ./views/bus_sheets { SheetsDialog }
import ./views/details { Details }
import ./views/log { EventLog }
import ./views/rescue_panel { RescuePanel }
import ./views/road { Road }
import ./views/setup { SetupDialog }
import ./views/transport { Transport }
import ./views/verdict { Verdict }

var is_setting_up = false
var is_printing = false

fn open_setup() {
  playback.pause()
  @is_setting_up = true
}

fn open_sheets() {
  playback.pause()
  @is_printing = true
}

view Page() {
  <div class="page dark" class.printing={@is_printing} on.keydown={keys.press(event)}>
    <header>
      <h1>"Away Match Bus Caravan"</h1>
      <p class="muted">"Belo Horizonte → São Paulo, overnight on the Fernão Dias"</p>
      <div class="tools">
        <button class="ghost" disabled={not console.can_undo} on.click={console.step_back()}>
          <Icon name={icons.undo_2}/> "Undo"
        </button>
        <button class="ghost" disabled={not console.can_redo} on.click={console.step_forward()}>
          <Icon name={icons.redo_2}/> "Redo"
        </button>
        <button class="ghost" on.click={open_sheets()}>
          <Icon name={icons.printer}/> "Print bus sheets"
        </button>
        <button class="ghost" on.click={open_setup()}>
          <Icon name={icons.sliders_horizontal}/> "Set up"
        </button>
      </div>
    </header>
    if console.is_unreadable {
      <p class="alert warning unreadable" role="alert">
        "Your saved rehearsal couldn't be opened, so this is a fresh one. Any change will replace it."
      </p>
    }
    <main>
      <div class="top"><Verdict/></div>
      <section class="panel stage" aria-label="Rehearsal"><Transport/><Road/></section>
      <aside tabindex="-1">
        <RescuePanel/>
        <BusPanel id={console.selected}/>
        <EventLog/>
        <KeyHelp/>
      </aside>
      <Details/>
    </main>
    if @is_setting_up { <SetupDialog on.close={@is_setting_up = false}/> }
    if @is_printing { <SheetsDialog on.close={@is_printing = false}/> }
    <tooltips.Tooltips/>
    <toasts.ToastList/>
  </div>
}
