// A strip on which the coming gusts, and the maker's next dip, slide toward the present.
import icons { Icon }
import ./studio
import ./wind { Gust, forecast_lag, ticks_per_gust }

// The strip is this many ticks wide, and this many of them have passed.
const span = 600
const past = 120

fn percent(ticks: Int) -> F64 { 100.0 * F64(ticks) / F64(span) }
fn position(tick: Int, now: Int) -> F64 { percent(tick - now + past) }

pub view Forecast() {
  live now = studio.current.tick
  live first = (@now - past - forecast_lag).floor_div(ticks_per_gust)

  <div class="forecast" role="group" aria-label="The coming wind">
    for number in @first..@first + 5 {
      start = number * ticks_per_gust + forecast_lag
      <div
        class="gust"
        class.blowing={start <= @now < start + ticks_per_gust}
        style.left="{position(start, @now)}%"
        style.width="{percent(ticks_per_gust)}%"
      >
        <GustName gust={studio.job.wind().forecast_at(start)}/>
      </div>
    }
    if studio.guide is some(guide) {
      <div
        class="mark"
        style.left="{position(guide.mark.from, @now)}%"
        style.width="{percent(guide.mark.to - guide.mark.from)}%"
      >
        "Dip {guide.number}"
      </div>
    }
    <div class="now" style.left="{percent(past)}%"></div>
  </div>
}

view GustName(gust: Gust) {
  match gust {
    :lull => <Icon name={icons.minus}/>
    :breath => <Icon name={icons.chevron_up}/>
    :updraft => <Icon name={icons.chevrons_up}/>
    :westerly => <Icon name={icons.arrow_right}/>
    :easterly => <Icon name={icons.arrow_left}/>
    :squall => <Icon name={icons.arrow_up_right}/>
  }
  {gust.label}
}
