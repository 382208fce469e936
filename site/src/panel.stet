// The side panel, with the commissions to choose from and the one that's in hand.
import icons { Icon }
import ./bests
import ./book
import ./dialogs
import ./letters
import ./orders { Order, letter_of }
import ./portrait { stars_text }
import ./silhouette { Silhouette }
import ./studio
import ./wind { Wind }

pub view Panel() {
  <aside>
    <section class="brief" aria-label="On the crane">
      <h2>{studio.job.title()}</h2>
      match studio.job {
        :order(order) => {
          <blockquote>"“{letter_of(order)}”"</blockquote>
          <p class="client">"For {order.client}"</p>
        }
        :caller(caller) => {
          <blockquote>"“{letters.letter_of(caller)}”"</blockquote>
          <p class="client">"For {letters.client_of(caller)}, in the {studio.job.wind().title}"</p>
        }
        :sent(_) => <blockquote>
          "“I made this one myself. Can you catch the same wind?”"
        </blockquote>
        :free(_) => {
          <blockquote>
            "No client and no outline. Choose a wind, and see what it gives you."
          </blockquote>
          <WindChoices/>
        }
      }
      <Actions/>
      if studio.job is not :free(_) { <ByEye/> }
    </section>
    <nav aria-label="Commissions">
      <h2>"Commissions"</h2>
      <div class="orders">
        for order in Order.all { <OrderTile order={order}/> }
      </div>
      <button on.click={dialogs.open(:roll)}>"Callers"</button>
      <button
        class="free"
        aria-pressed={studio.job is :free(_)}
        on.click={if studio.job is not :free(_) { studio.choose(:free(studio.job.wind())) }}
      >
        "Dip freely"
      </button>
    </nav>
    <ol class="help">
      <li>"The wind shapes the silk, and its gusts come round again."</li>
      <li>"Hold to dip. Whatever is under water sets for good, from the hem up."</li>
      <li>"Fill the dashed outline. The gold marks show when its maker dipped."</li>
      <li>
        "To make a gown by eye, turn Marks off and start over. Then finish it without Marks or "
        "Watch it made."
      </li>
    </ol>
  </aside>
}

view Actions() {
  <div class="actions">
    <StartOver/>
    if studio.commission is not none {
      <button
        class.primary={studio.is_watching}
        on.click={if studio.is_watching { studio.stop_watching() } else { studio.watch() }}
      >
        if studio.is_watching { "Back to my gown" } else { "Watch it made" }
      </button>
      <button aria-pressed={studio.shows_marks} on.click={studio.toggle_marks()}>"Marks"</button>
    }
  </div>
}

view ByEye() {
  <p class="by-eye" class.earned={studio.is_by_eye} aria-live="polite">
    if studio.is_by_eye {
      <Icon name={icons.eye}/>
      "This gown is by eye"
    } else {
      <Icon name={icons.eye_off}/>
      "This gown has had help"
    }
  </p>
}

view StartOver() {
  <button on.click={studio.start_over()}>"Start over"</button>
}

view WindChoices() {
  <div class="winds" role="group" aria-label="Wind">
    for wind in Wind.all {
      <button
        class="small"
        aria-pressed={studio.job == :free(wind)}
        on.click={studio.choose(:free(wind))}
      >
        {wind.title}
      </button>
    }
  </div>
}

view OrderTile(order: Order) {
  live best = bests.for_job(:order(order))
  live by_eye = @best?.by_eye.map(likeness => "{likeness}% by eye")
  live label = [some(Text(order.title)), @best.map(best => "best {best.overall}%"), @by_eye]
    .filter_map(part => part)
    .join(", ")

  <button
    class="plain tile"
    aria-label={@label}
    aria-pressed={studio.job == :order(order)}
    on.click={studio.choose(:order(order))}
  >
    <svg viewBox="-135 -235 270 265" aria-hidden="true">
      if book.commission_for(:order(order)) is some(commission) {
        <polygon points={points_of(commission.outline)}/>
      }
    </svg>
    <span>{order.title}</span>
    <small class="best" class.earned={@best is not none}>
      if @best is some(best) { "{stars_text(best.overall)} {best.overall}%" } else { "☆☆☆" }
    </small>
    if @by_eye is some(words) { <small class="best-by-eye">{words}</small> }
  </button>
}

fn points_of(outline: Silhouette) -> Text {
  outline.edge().map(place => "{place.x.to_fixed(1)},{place.y.to_fixed(0)}").join(" ")
}
