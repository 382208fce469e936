// The lake, and the button that dips the gown in it.
import browser
import ./color { rgb }
import ./paint/landscape
import ./paint/scene
import ./studio

fn paint_landscape(canvas: HTMLCanvasElement) {
  if canvas.get_context("2d") is some(pen) { landscape.paint(pen) }
}

fn animate(canvas: HTMLCanvasElement) {
  pen = canvas.get_context("2d") else return
  var last_frame = await Window.next_frame()
  loop {
    now = await Window.next_frame()
    studio.pass_time(now - last_frame)
    last_frame = now
    scene.paint(pen, studio.current, rgb(0xd8284f))
  }
}

pub view Stage() {
  <div class="stage">
    <canvas
      width={landscape.width}
      height={landscape.height}
      aria-hidden="true"
      on.mount={paint_landscape(element)}
    ></canvas>
    <canvas
      id="lake"
      width={landscape.width}
      height={landscape.height}
      role="img"
      aria-label="A gown hanging from a crane over a salt lake"
      on.mount={await animate(element)}
    ></canvas>
  </div>
}

// The empty move handler keeps the pointer with the button, so it's heard wherever it's let go.
pub view DipButton() {
  <button
    class="dip"
    aria-pressed={studio.is_held}
    on.pointerdown={if event.button == 0 { studio.press(:pointer(event.id)) }}
    on.pointermove={}
    on.pointerup={studio.release(:pointer(event.id))}
    on.pointercancel={studio.release(:pointer(event.id))}
    on.contextmenu.prevent={}
  >
    "Hold to dip"
  </button>
}
