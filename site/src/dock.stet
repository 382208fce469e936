// The controls and figures under the lake.
import ./pattern { panel_count }
import ./studio

pub view Dock() {
  <div class="dock">
    <dl class="figure">
      <dt>"Stiff panels"</dt>
      <dd id="stiff">"{studio.stiff_count}" <small>" of {panel_count}"</small></dd>
    </dl>
    <DipButton/>
    if studio.likeness is some(likeness) {
      <dl class="figure">
        <dt>if studio.is_finished { "Likeness" } else { "Likeness now" }</dt>
        <dd id="likeness">"{likeness}%"</dd>
      </dl>
    }
  </div>
}

// The empty move handler keeps the pointer with the button, so it's heard wherever it's let go.
view DipButton() {
  <button
    class="dip"
    aria-label="Hold to dip"
    aria-pressed={studio.is_held}
    on.pointerdown={if event.button == 0 { studio.press(:pointer(event.id)) }}
    on.pointermove={}
    on.pointerup={studio.release(:pointer(event.id))}
    on.pointercancel={studio.release(:pointer(event.id))}
    on.keydown.enter={if not event.repeat { studio.press(:key(event.key)) }}
    on.blur={studio.release(:key("Enter"))}
    on.contextmenu.prevent={}
  >
    "Hold to dip" <small class="wide-only">"or hold Space"</small>
  </button>
}
