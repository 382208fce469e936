// The lake, and the loop that keeps it moving.
import browser
import ./color { rgb }
import ./dialogs
import ./paint/landscape
import ./paint/scene
import ./studio

fn paint_landscape(canvas: HTMLCanvasElement) {
  if canvas.get_context("2d") is some(pen) { landscape.paint(pen) }
}

fn animate(canvas: HTMLCanvasElement) {
  pen = canvas.get_context("2d") else return
  var last_frame = await Window.next_frame()
  loop {
    now = await Window.next_frame()
    elapsed = now - last_frame
    last_frame = now

    // The wind waits while someone is looking at portraits or callers, or answering a question.
    if dialogs.is_open or studio.is_asking { continue }
    studio.pass_time(elapsed)
    scene.paint(pen, studio.current, studio.age, rgb(studio.job.silk()), studio.commission?.outline)
  }
}

pub view Stage() {
  <div class="stage">
    <canvas
      width={landscape.width}
      height={landscape.height}
      aria-hidden="true"
      on.mount={paint_landscape(element)}
    ></canvas>
    <canvas
      id="lake"
      width={landscape.width}
      height={landscape.height}
      role="img"
      aria-label="A gown hanging from a crane over a salt lake"
      on.mount={await animate(element)}
    ></canvas>
  </div>
}
