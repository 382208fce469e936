import icons { Icon }
import site
import widgets/dialog
import ./aids
import ./album
import ./attempt
import ./book
import ./chimes
import ./dialogs
import ./dock { Dock }
import ./gallery { Gallery }
import ./grips
import ./notice_board { NoticeBoard }
import ./old_album
import ./paint/brush
import ./panel { Panel }
import ./roll { Roll }
import ./safekeeping
import ./sharing
import ./stage { Stage }
import ./studio
import ./viewer { Viewer }

const config = site.Config { base: "./", wasm: ["site/src/playback"] }

with book.Delay = book.NoDelay {},
  chimes.Speaker = chimes.BrowserSpeaker {},
  brush.Scribe = brush.PenScribe {}

// Only `begin` hangs a new gown for the player. That's reached only by asking first, by a link, or
// by a button that's already a yes.
claim never uses attempt.Attempt.new except [studio.begin, studio.own]
claim never uses attempt.Attempt.resume except [studio.begin]

claim never uses studio.begin except [
  studio.take_up,
  sharing.open_link,
  studio.start_over,
  studio.accept_offer,
]

claim never uses studio.start_over except [panel.StartOver]
claim never uses studio.accept_offer except [sharing.follow_links]

// Only a new gown can begin to be by eye.
claim never uses aids.Aids.hang except [studio.begin]

// Help stops counting only as the player's own gown is played to its end.
claim never uses aids.Aids.finish except [studio.play_own_tick]

// A portrait is removed only by the code that asks first, and sees that no best falls by it.
claim never uses album.remove except [safekeeping.ask_to_remove]
claim never uses old_album.remove except [album.remove]

// Space always dips, even when a button has the focus from an earlier click. Enter presses those.
fn hear_key_down(event: KeyEvent) {
  if event.key != " " or event.in_text_field { return }
  event.prevent_default()
  if not event.repeat { grips.press(:key(event.key)) }
}

// A player who's still dipping mustn't answer a question by it, as Space would on coming up.
fn hear_key_up(event: KeyEvent) {
  if event.key == " " and studio.is_asking { event.prevent_default() }
  grips.release(:key(event.key))
}

view Page() {
  <main class="dark" on.keydown={hear_key_down(event)} on.keyup={hear_key_up(event)}>
    <header>
      <h1>"The Salt Dress"</h1>
      <p>"Whatever goes into the lake keeps the shape that it had."</p>
    </header>
    <Tools/>
    <Stage/>
    <Dock/>
    <Panel/>
    if dialogs.listing == :gallery { <Gallery/> }
    if dialogs.listing == :roll { <Roll/> }
    if dialogs.on_show is some(entry) { <Viewer key={entry.id} entry={entry}/> }
    <dialog.ConfirmDialog/>
    <NoticeBoard/>
  </main>
}

view Tools() {
  <div class="tools">
    <button class="icon" aria-label="Sound" aria-pressed={chimes.is_on} on.click={chimes.toggle()}>
      if chimes.is_on { <Icon name={icons.volume_2}/> } else { <Icon name={icons.volume_x}/> }
    </button>
    <button on.click={dialogs.open(:gallery)}>"Gallery"</button>
  </div>
}
