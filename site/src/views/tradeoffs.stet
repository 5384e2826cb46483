// A small chart for each weight, of which villages it helps and which it holds up.
import icons { Icon }
import ../county/tradeoff { Effect, effects_of }
import ../county/weights { Factor, max_weight }
import ../drawing/words { verdict, which_wait }
import ../state/desk
import ./change { Change }
import ./controls { icon_of }
import ./left_out { LeftOut }

pub view Tradeoffs() {
  live charts = Factor.all.map(factor => effects_of(desk.conditions, desk.weights, factor))

  // The charts share a scale, so that their bars can be compared.
  live largest =
    @charts.flat_map(chart => chart.map(effect => (effect.minutes else 0).abs())).max() else 0

  <p class="note">
    "How each village's wait changes if one weight goes from 0 to {max_weight}, while the other three stay as you have them. "
    <b>{which_wait(desk.until)}</b>
  </p>
  <LeftOut/>
  <div class="charts">
    for at, factor in Factor.all key at {
      <section class="chart" data-factor={factor.name}>
        <h3><Icon name={icon_of(factor)}/>{factor.label}</h3>
        <p class="note">{verdict(@charts[at], desk.blockage)}</p>
        <ul>
          for effect in @charts[at] {
            <EffectBar effect={effect} full_scale={max(@largest, 1)}/>
          }
        </ul>
      </section>
    }
  </div>
}

view EffectBar(effect: Effect, full_scale: Int) {
  <li>
    {effect.village.label}
    if effect.minutes is some(minutes) {
      <div class="axis">
        <div
          class="bar"
          class.longer={minutes > 0}
          class.shorter={minutes < 0}
          style.width="{50 * minutes.abs() / full_scale}%"
        ></div>
      </div>
      <Change minutes={minutes}/>
    } else {
      <small class="danger">"cut off"</small>
    }
  </li>
}
