// A console for rehearsing a supporters' club's overnight trip to an away match.
import ./views/road { Road }
import ./views/transport { Transport }

view Page() {
  <div class="page dark">
    <header>
      <h1>"Away Match Bus Caravan"</h1>
      <p class="muted">"Belo Horizonte → São Paulo, overnight on the Fernão Dias"</p>
    </header>
    <main>
      <section class="panel stage" aria-label="Rehearsal"><Transport/><Road/></section>
    </main>
  </div>
}
