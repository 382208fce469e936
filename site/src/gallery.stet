// All of the portraits that have been kept.
import browser
import widgets/dialog
import ./album
import ./dialogs
import ./paint/framed
import ./portrait { Portrait }

const thumbnail_scale = 0.4

fn is_nearly_in_sight(canvas: HTMLCanvasElement) -> Bool {
  box = canvas.get_bounding_client_rect()
  screen = F64(Window.size().1)
  box.bottom > -screen and box.top < 2.0 * screen
}

// Painting them all at once would hold up a large gallery for seconds.
fn paint_thumbnail(canvas: HTMLCanvasElement, portrait: Portrait) {
  await next_draw()
  while not is_nearly_in_sight(canvas) { await sleep(200ms) }
  pen = canvas.get_context("2d") else return
  pen.scale(thumbnail_scale, thumbnail_scale)
  framed.paint(pen, portrait, 0.0)
}

pub view Gallery() {
  <dialog.Dialog class="gallery" aria-label="Gallery" on.close={dialogs.close_all()}>
    <header>
      <h2>"Gallery"</h2>
      <button on.click={dialogs.close_all()}>"Back to the lake"</button>
    </header>
    if album.entries.is_empty() and not album.is_loading {
      <p class="bare">
        "Nothing hangs here yet. Salt a gown up to its neckline, and its portrait is kept."
      </p>
    }
    <div class="wall" tabindex="-1">
      for entry in album.entries {
        portrait = entry.portrait
        <button class="plain" data-id={entry.id} on.click={dialogs.show_portrait(entry.id)}>
          <canvas
            width={framed.width * thumbnail_scale}
            height={framed.height * thumbnail_scale}
            aria-hidden="true"
            on.mount={await paint_thumbnail(element, portrait)}
          ></canvas>
          <span class="sr-only">"{portrait.job.title()}: {portrait.caption()}"</span>
        </button>
      }
    </div>
  </dialog.Dialog>
}
