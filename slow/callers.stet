// Plays all 999 callers, and checks that the take which each maker kept makes a fair commission. It
// takes a few minutes: `stet run slow/callers.stet`.
import parallel
import /site/src/callers { Caller, last_caller }
import /site/src/commission { Commission, stars_for }
import /site/src/guide { guide_for }
import /site/src/orders { Order }
import /site/src/recording { Dip, Recording }
import /site/src/silhouette { Silhouette, likeness }
import /site/src/sitting { Sitting, replay }
import /site/src/wind { ticks_per_gust, ticks_per_second }

// Most players will meet these, so they're held to more than the rest.
const early_callers = 30

// The likeness that the maker's dips earn that many ticks later.
fn likeness_after(wanted: Commission, ticks: Int) -> Int {
  var dips = wanted.recording.dips.map(dip => Dip { from: dip.from + ticks, to: dip.to + ticks })
  dips[dips.size - 1].to += 200
  made = replay(Recording { wind: wanted.recording.wind, dips })
  likeness(Silhouette.of_gown(made.gown), wanted.outline)
}

fn likeness_by_the_marks(wanted: Commission) -> Int {
  var sitting = Sitting(wanted.recording.wind)
  while not sitting.gown.is_finished() {
    sitting.advance(guide_for(wanted, sitting).cue is :press | :hold | :finish)
  }

  likeness(Silhouette.of_gown(sitting.gown), wanted.outline)
}

// Each dip adds 40 stiff panels or more while it's held, and the last one finishes the gown within
// 45 seconds.
fn is_well_made(recording: Recording) -> Bool {
  var made = Sitting(recording.wind)
  for dip in recording.dips {
    while made.tick < dip.from { made.advance(false) }
    before = made.gown.stiff_count()
    while made.tick < dip.to { made.advance(true) }
    if made.gown.stiff_count() < before + 40 { return false }
  }

  made.gown.is_finished() and made.tick <= 45 * ticks_per_second
}

// A hand needs this long to let go and press again.
fn leaves_time_between_dips(recording: Recording) -> Bool {
  dips = recording.dips
  List.filled_by(dips.size - 1, i => dips[i + 1].from - dips[i].to).all(pause => pause >= 45)
}

// Timing tells as it does in the six commissions. A blink is six ticks.
fn is_fair(wanted: Commission) -> Bool {
  stars_for(likeness_after(wanted, 6)) >= 2
    and stars_for(likeness_after(wanted, ticks_per_gust)) <= 1
    and stars_for(likeness_after(wanted, wanted.recording.wind.period())) == 3
    and stars_for(likeness_by_the_marks(wanted)) == 3
}

fn suits_an_early_caller(wanted: Commission, earlier: [Silhouette]) -> Bool {
  earlier.all(outline => likeness(outline, wanted.outline) < 90)
    and stars_for(likeness_after(wanted, 6)) == 3
}

fn commission_of(caller: Caller) -> Commission {
  commission.from_recording(callers.recording_of(caller)) else panic("{caller} left silk bare")
}

// `earlier` has the outlines that an early caller's mustn't be like.
fn is_sound(caller: Caller, earlier: [Silhouette]) -> Bool {
  wanted = commission_of(caller)
  leaves_time_between_dips(wanted.recording)
    and is_well_made(wanted.recording)
    and is_fair(wanted)
    and (caller > early_callers or suits_an_early_caller(wanted, earlier))
}

fn main() -> u8 {
  outlines = Order.all.map(order => Silhouette.of_gown(replay(orders.recording_of(order)).gown))
    + parallel.filled_by(early_callers, i => commission_of(i + 1).outline)
  verdicts = parallel.filled_by(last_caller, i => {
    is_sound(i + 1, outlines[..Order.all.size + min(i, early_callers)])
  })

  for i, verdict in verdicts {
    if not verdict { Console.print("Caller {i + 1}'s commission isn't fair.") }
  }

  if verdicts.has(false) { return 1 }
  Console.print("All {verdicts.size} callers are fair.")
  0
}
