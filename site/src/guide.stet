// Tells the player when the commission's maker dipped.
import ./commission { Commission }
import ./recording { Dip }
import ./sitting { Sitting }

// A mark that began this many ticks ago is still worth pressing for.
const grace_ticks = 30

// A dip that's this many ticks shorter than its mark still counts as following it.
const slack_ticks = 12

// After this many ticks out of the water, the crane is up and the cloth has settled into the wind.
const settling_ticks = 240

pub type Cue = wait | press | early | hold | let_go | finish

// `mark` is the maker's dip of that number, moved to the round of the wind that's coming.
pub data Guide { number: Int, total: Int, mark: Dip, cue: Cue }

// One of the maker's dips, and when it's due in this sitting.
data Mark { index: Int, due: Dip }

// `has_let_go` says that a dip which ran up to this very tick is over, as a kept one is.
pub fn guide_for(commission: Commission, sitting: Sitting, has_let_go: Bool = false) -> Guide {
  // A mark stays put during a dip, so it goes by how things stood when the dip began.
  var followed: Mark? = none
  for i, dip in sitting.recording.dips {
    mark = next_mark(commission, followed, dip.from, sitting.milestones[i])
    if dip.to == sitting.tick and not has_let_go {
      return guide_to(mark, commission, sitting.tick, true)
    }

    followed = if follows(dip, mark.due) { mark } else { none }
  }

  mark = next_mark(commission, followed, sitting.tick, sitting.gown.stiff_count())
  guide_to(mark, commission, sitting.tick, false)
}

fn guide_to(mark: Mark, commission: Commission, tick: Int, is_dipping: Bool) -> Guide {
  (number, total) = (mark.index + 1, commission.recording.dips.size)
  cue = cue_for(mark.due, tick, is_dipping, number == total)
  Guide { number, total, mark: mark.due, cue }
}

fn follows(dip: Dip, mark: Dip) -> Bool {
  dip.from >= mark.from - grace_ticks and dip.to - dip.from >= mark.to - mark.from - slack_ticks
}

// The mark to show at a tick. `followed` is the one before, if the player's last dip kept to it.
fn next_mark(commission: Commission, followed: Mark?, tick: Int, stiff_count: Int) -> Mark {
  // A mark that has been followed isn't asked for again, even if it stiffened nothing.
  claim if followed is some(last) and last.index + 1 < commission.recording.dips.size {
    result.index > last.index
  }

  // A mark that has gone by isn't asked for either.
  claim tick < result.due.to

  dips = commission.recording.dips
  unfollowed = followed.map(last => last.index + 1) else 0
  index = min(max(commission.dip_for(stiff_count), unfollowed), dips.size - 1)
  dip = dips[index]

  // Rounds that the maker let go by are left out, but not the time that the gown had to settle.
  pause = dip.from - (if index == 0 { 0 } else { dips[index - 1].to })
  settled = (followed?.due.to else 0) + min(pause, settling_ticks)
  grace = min(grace_ticks, dip.to - dip.from - 1)
  period = commission.recording.wind.period()
  Mark { index, due: next_turn(dip, period, max(settled, tick - grace)) }
}

// The same dip in the same gusts, in the first round that it begins no sooner than `earliest`.
pub fn next_turn(dip: Dip, period: Int, earliest: Int) -> Dip {
  require period > 0
  claim earliest <= result.from < earliest + period
  claim (result.from - dip.from) % period == 0 and result.to - result.from == dip.to - dip.from

  shift = (earliest - dip.from).ceil_div(period) * period
  Dip { from: dip.from + shift, to: dip.to + shift }
}

fn cue_for(mark: Dip, tick: Int, is_dipping: Bool, is_last: Bool) -> Cue {
  if not is_dipping {
    return if tick < mark.from { :wait } else { :press }
  }

  if tick < mark.from - grace_ticks { return :early }
  if is_last { return :finish }
  if tick < mark.to { :hold } else { :let_go }
}

pub fn Guide.words(self) -> Text {
  advice = match @cue {
    :wait => "wait for the gold mark"
    :press => "hold now"
    :early => "this isn't the maker's moment"
    :hold => "keep holding"
    :let_go => "let go"
    :finish => "hold until it's all salt"
  }

  "Dip {@number} of {@total}: {advice}"
}
