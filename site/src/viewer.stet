// One portrait, at full size.
import browser
import widgets/dialog
import widgets/toasts
import ./album
import ./book
import ./commission { stars_for }
import ./dialogs
import ./fitting { Fitting, Third, fitting_of }
import ./paint/brush
import ./paint/framed
import ./portrait { Portrait, verdict_for }
import ./redo
import ./safekeeping
import ./sharing
import ./studio

fn animate(pen: brush.Pen, portrait: Portrait) {
  framed.paint(pen, portrait, 0.0)
  if Window.matches_media("(prefers-reduced-motion: reduce)") { return }
  unveiled = await Window.next_frame()
  loop {
    now = await Window.next_frame()
    framed.paint(pen, portrait, (now - unveiled) / 1000.0)
  }
}

// The picture that's saved always faces the front, however the one on show has turned.
fn picture_of(portrait: Portrait) -> Blob? {
  pen = try brush.blank_pen(framed.width, framed.height)
  framed.paint(pen, portrait, 0.0)
  await pen.canvas.blob("image/png")
}

fn download(portrait: Portrait) {
  name = "{portrait.job.title().lower_ascii().replace(" ", "-")}.png"
  if await picture_of(portrait) is some(picture) {
    Files.download(File([picture], name, type: "image/png"))
  } else {
    toasts.show("This browser wouldn't make the picture.", kind: :error)
  }
}

pub view Viewer(entry: album.Entry) {
  var is_fitting = false
  live fitting: Fitting? = if @is_fitting {
    book.commission_for(entry.portrait.job).map(made => fitting_of(entry.portrait, made.outline))
  } else {
    none
  }

  task prepare_outline {
    run while @is_fitting

    await book.prepare(entry.portrait.job)
  }

  task paint {
    restart on @fitting

    await next_draw()
    pen = document.element("canvas#portrait").get_context("2d") else return
    if @fitting is some(fitting) {
      framed.paint_fitting(pen, entry.portrait, fitting)
    } else {
      await animate(pen, entry.portrait)
    }
  }

  portrait = entry.portrait

  <dialog.Dialog class="viewer" aria-label="Portrait" on.close={dialogs.close_portrait()}>
    // The focus starts on the picture, so that one more press of Space can't work a button.
    <canvas
      id="portrait"
      width={framed.width}
      height={framed.height}
      tabindex="-1"
      autofocus
      role="img"
      aria-label="A gown of glittering salt"
    ></canvas>
    <div class="notes">
      <header>
        <h2>{portrait.job.title()}</h2>
        <button on.click={dialogs.close_portrait()}>"Close"</button>
      </header>
      <p class="caption">{portrait.caption()}</p>
      if portrait.likeness is some(likeness) {
        <p class="verdict">{verdict_for(stars_for(likeness))}</p>
      }
      // The notes open below their button, so that no other button slides under the pointer.
      if portrait.job is not :free(_) {
        <button aria-pressed={@is_fitting} on.click={@is_fitting = not @is_fitting}>
          "Fitting"
        </button>
      }
      if @fitting is some(fitting) {
        <FittingNotes fitting={fitting}/>
      } else if @is_fitting {
        <p class="finding">"Fetching the outline…"</p>
      }
      <div class="choices">
        <RedoFromDip portrait={portrait}/>
        if portrait.job.next() is some(next) {
          <button class="primary" on.click={studio.take_up(next)}>"Next: {next.title()}"</button>
        }
        <button on.click={studio.take_up(portrait.job)}>"Make another"</button>
        <button on.click={await download(portrait)}>"Download picture"</button>
        <button on.click={await sharing.copy_link(portrait.recording)}>
          "Send as a commission"
        </button>
        <button on.click={await safekeeping.ask_to_remove(entry.id)}>"Remove from gallery"</button>
      </div>
    </div>
  </dialog.Dialog>
}

view RedoFromDip(portrait: Portrait) {
  // Redoing leaves the gallery as it is.
  claim never uses album.keep
  claim never uses safekeeping.ask_to_remove

  live choices = redo.choices_for(portrait.recording)
  var chosen = portrait.recording.dips.size
  var is_preparing = false

  // A task stops when its view goes, so closing the portrait calls the redo off.
  task prepare_redo {
    run while @is_preparing
    restart on @chosen

    ready = await book.prepare_redo(portrait, @chosen)
    studio.take_up(portrait.job, ready)
    @is_preparing = false
  }

  if @choices.is_empty() { return }
  <div class="redo">
    // Stet dims a button that has aria-busy at all, even if that's false.
    <button aria-busy={if @is_preparing { true } else { none }} on.click={@is_preparing = true}>
      "Redo from dip"
    </button>
    <select aria-label="Dip to redo from" value={edit @chosen}>
      for number in @choices { <option value={number}>"{number}"</option> }
    </select>
  </div>
}

view FittingNotes(fitting: Fitting) {
  worst = fitting.worst()

  <dl class="thirds">
    for third in Third.all {
      <div class.worst={worst == third}>
        <dt>{third.label}</dt>
        <dd>"{fitting.likeness_of(third)}%"</dd>
      </div>
    }
  </dl>
  <ul class="key">
    <li class="outside">"Cloth outside the outline"</li>
    <li class="missing">"Cloth that's missing"</li>
  </ul>
  <p class="finding">
    if worst is some(third) { "The {third.name} fits worst." } else { "It fits well all over." }
  </p>
}
