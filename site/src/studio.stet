// What's on the crane now.
import widgets/dialog
import ./aids { Aids }
import ./album
import ./attempt { Attempt }
import ./book
import ./chimes
import ./commission { Commission }
import ./dialogs
import ./grips
import ./guide { Guide, guide_for }
import ./job { Job }
import ./pattern { columns }
import ./portrait { Percent, portrait_of, score }
import ./redo { Redo }
import ./silhouette { Silhouette }
import ./sitting { Sitting }
import ./wind { ticks_per_second }

// A hidden tab gets no frames, so a longer gap than this counts as a pause.
const longest_frame_ms = 100.0

// A finished gown is hauled out for this many ticks before its portrait is shown.
const ticks_to_unveil = 130

const first_job = Job.order(:bell)

pub var job = first_job
var own = Attempt(first_job.wind())
var aids = Aids()

// The id of the finished gown's portrait, and the tick at which it's due to be shown.
var unveiling: (Text, Int)? = none
var spare_ticks = 0.0

// The forecast and the commission go by the job's wind, and the cloth by its sitting's.
tested claim @current.recording.wind == @job.wind()
tested claim @own.sitting.recording.wind == @job.wind()

pub live current: Sitting = @aids.makers else @own.sitting

// The scenery goes by this, since a bare gown's own tick goes back a round now and then.
pub live age: Int = @aids.makers?.tick else @own.age

pub live shows_marks = @aids.shows_marks
pub live is_watching = @aids.makers is not none
pub live is_held = if @is_watching { @current.is_dipping() } else { grips.is_down }
pub live stiff_count = @current.gown.stiff_count()
pub live is_finished = @current.gown.is_finished()

pub live is_by_eye = @aids.is_by_eye

// While a gown is being made by eye, it's the one on the crane, and nothing guides it.
tested claim if @is_by_eye and not @own.sitting.gown.is_finished() {
  @guide is none and not @is_watching
}

pub live commission: Commission? = book.commission_for(@job)

// How well the gown fits the commission just as it hangs, silk and all.
pub live likeness: Percent? = @commission.map(commission => {
  silhouette.likeness(Silhouette.of_gown(@current.gown), commission.outline)
})

pub live guide: Guide? = if @shows_marks and not @is_finished {
  has_let_go = not @is_watching and @own.is_letting_go()
  @commission.map(commission => guide_for(commission, @current, has_let_go))
} else {
  none
}

pub fn toggle_marks() { @aids.toggle_marks(@job) }

// Only the six commissions are made ready as the page opens.
task prepare_job {
  restart on @job

  if @job is :caller(_) | :sent(_) { await book.prepare(@job) }
}

pub fn has_half_made_gown() -> Bool { @own.is_half_made() }

// Choosing the job that's already in hand doesn't throw away its gown.
pub fn choose(job: Job) {
  if job != @job { take_up(job) }
}

// Hangs a new gown, once the player has agreed to lose any half-made one. It's bare, unless it's a
// redo of one of the job's portraits.
pub action take_up(job: Job, redo: Redo? = none) {
  skip if running

  if has_half_made_gown() {
    grips.let_go()
    is_agreed = await dialog.confirm(
      "Take down your half-made gown?",
      accept: "Take it down",
      decline: "Keep it",
      is_destructive: true,
    )

    if not is_agreed { return }
  }

  begin(job, redo)
}

pub live is_asking = take_up.running

pub fn start_over() { begin(@job) }

// A link's offer can be taken while the page is asking about another job, which settles that too.
pub fn accept_offer(job: Job) {
  take_up.stop()
  begin(job)
}

// Hangs a new gown with no question, and puts the portraits away.
pub fn begin(take job: Job, redo: Redo? = none) {
  dialogs.close_all()
  @own = if redo is some(kept) { Attempt.resume(kept.sitting) } else { Attempt(job.wind()) }
  @aids.hang(@job, job, begins_by_eye: redo?.is_by_eye else true)
  @job = job
  @unveiling = none
  grips.let_go()
  show_lake()
}

// On a phone the commissions are below the lake, which may have been scrolled away.
fn show_lake() { Window.scroll_into_view("lake") }

pub fn watch() {
  @aids.watch(@job.wind())
  show_lake()
}

pub fn stop_watching() {
  @aids.stop_watching()
  grips.let_go()
}

fn play_tick() {
  stiff_bands = @stiff_count / columns
  if not @is_watching {
    play_own_tick()
  } else if @job.recording() is some(recording) {
    @aids.follow(recording)
  }

  if @stiff_count / columns > stiff_bands { chimes.ring(stiff_bands) }
}

fn play_own_tick() {
  was_finished = @is_finished
  @own.advance(@is_held)
  if @is_finished and not was_finished {
    @aids.finish()
    earned = score(@current.gown, @job, @commission)
    portrait = portrait_of(@current, @job, earned, Clock.now(), is_by_eye: @is_by_eye)
    @unveiling = (album.keep(portrait), @current.tick + ticks_to_unveil)
  }

  if @unveiling is some((id, due)) and @current.tick >= due {
    dialogs.show_portrait(id)
    @unveiling = none
    grips.let_go()
  }
}

// Plays as many whole ticks as have come due.
pub fn pass_time(ms: F64) {
  @spare_ticks += min(ms, longest_frame_ms) * F64(ticks_per_second) / 1000.0

  // Rounding, and not flooring, keeps a 60 Hz screen's jitter from dropping and doubling ticks.
  while @spare_ticks >= 0.5 {
    @spare_ticks -= 1.0
    play_tick()
  }
}
