import ./pattern { panel_count }
import ./stage { DipButton, Stage }
import ./studio

fn hear_key(event: KeyEvent) {
  if event.key != " " { return }
  event.prevent_default()
  if not event.repeat { studio.press(:key(event.code)) }
}

view Page() {
  <main class="dark" on.keydown={hear_key(event)} on.keyup={studio.release(:key(event.code))}>
    <h1>"The Salt Dress"</h1>
    <Stage/>
    <div class="dock">
      <p id="stiff">"{studio.current.gown.stiff_count()} of {panel_count}"</p>
      <DipButton/>
      <button on.click={studio.start_over()}>"Start over"</button>
    </div>
  </main>
}
