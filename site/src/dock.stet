// The controls and figures under the lake.
import ./forecast { Forecast }
import ./grips
import ./letters
import ./pattern { panel_count }
import ./studio

live advice: Text = if studio.is_finished {
  if studio.is_watching {
    "That's how it was made."
  } else {
    "It's all salt. Start over, or choose a commission."
  }
} else if studio.job is :caller(caller) and not studio.shows_marks {
  "Dip in: {letters.gusts_of(caller).map(gust => gust.label).join(", ")}"
} else if studio.is_watching {
  "These are the maker's recorded dips."
} else if studio.guide is some(guide) {
  guide.words()
} else {
  "Hold when you like the shape, and let go before it changes."
}

pub view Dock() {
  <div id="dock" class="dock">
    <p class="advice" role="status" class.urgent={studio.guide?.cue is some(:press | :let_go)}>
      {@advice}
    </p>
    <Forecast/>
    <dl class="figure">
      <dt>"Stiff panels"</dt>
      <dd id="stiff">"{studio.stiff_count}" <small>" of {panel_count}"</small></dd>
    </dl>
    <DipButton/>
    if studio.likeness is some(likeness) {
      <dl class="figure">
        <dt>
          if studio.is_finished { "Likeness" } else { "Likeness now" }
        </dt>
        <dd id="likeness">"{likeness}%"</dd>
      </dl>
    }
  </div>
}

// The empty move handler keeps the pointer with the button, so it's heard wherever it's let go.
view DipButton() {
  <button
    class="dip"
    aria-label="Hold to dip"
    aria-pressed={studio.is_held}
    disabled={studio.is_watching or studio.is_finished}
    on.pointerdown={if event.button == 0 { grips.press(:pointer(event.id)) }}
    on.pointermove={}
    on.pointerup={grips.release(:pointer(event.id))}
    on.pointercancel={grips.release(:pointer(event.id))}
    on.keydown.enter={if not event.repeat { grips.press(:key(event.key)) }}
    on.blur={grips.release(:key("Enter"))}
    on.contextmenu.prevent={}
  >
    "Hold to dip" <small class="wide-only">"or hold Space"</small>
  </button>
}
