// Tells the player when the commission's maker dipped.
import ./commission { Commission }
import ./recording { Dip }
import ./sitting { Sitting }

// A mark that began this many ticks ago is still worth pressing for.
const grace_ticks = 30

pub type Cue = wait | press | early | hold | let_go | finish

// `mark` is the maker's dip of that number, moved to the round of the wind that's coming.
pub data Guide { number: Int, total: Int, mark: Dip, cue: Cue }

pub fn guide_for(commission: Commission, sitting: Sitting) -> Guide {
  // The mark stays put during a dip, so it goes by how things stood when the dip began.
  (since, stiff_count) = sitting.dip_under_way() else (sitting.tick, sitting.gown.stiff_count())
  dips = commission.recording.dips
  index = commission.dip_for(stiff_count)
  mark = next_turn(dips[index], commission.recording.wind.period(), since - grace_ticks)
  cue = cue_for(mark, sitting.tick, sitting.is_dipping(), index == dips.size - 1)
  Guide { number: index + 1, total: dips.size, mark, cue }
}

// The same dip in the same gusts, in the first round that it begins no sooner than `earliest`.
pub fn next_turn(dip: Dip, period: Int, earliest: Int) -> Dip {
  require period > 0
  claim earliest <= result.from < earliest + period
  claim (result.from - dip.from) % period == 0 and result.to - result.from == dip.to - dip.from

  shift = (earliest - dip.from).ceil_div(period) * period
  Dip { from: dip.from + shift, to: dip.to + shift }
}

fn cue_for(mark: Dip, tick: Int, is_dipping: Bool, is_last: Bool) -> Cue {
  if not is_dipping {
    return if tick < mark.from { :wait } else { :press }
  }

  if tick < mark.from - grace_ticks { return :early }
  if is_last { return :finish }
  if tick < mark.to { :hold } else { :let_go }
}

pub fn Guide.words(self) -> Text {
  advice = match @cue {
    :wait => "wait for the gold mark"
    :press => "hold now"
    :early => "this isn't the maker's moment"
    :hold => "keep holding"
    :let_go => "let go"
    :finish => "hold until it's all salt"
  }

  "Dip {@number} of {@total}: {advice}"
}
