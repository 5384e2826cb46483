// The sliders for the weights and the fleet.
import icons { Icon }
import ../county/policy { presets }
import ../county/weights { Factor, max_weight }
import ../state/desk
import ./fairest { Fairest }
import ./save_form { SaveForm }

pub table icon_of(factor: Factor) -> icons.Drawing {
  :traffic => icons.car
  :buses   => icons.bus
  :homes   => icons.house
  :hills   => icons.mountain
}

pub view Controls() {
  <aside class="controls">
    <section class="panel">
      <h2>"What matters most?"</h2>
      for factor in Factor.all { <WeightSlider factor={factor}/> }
      if Factor.all.all(factor => desk.weights.get(factor) == 0) {
        <p class="note">
          "Nothing has any value, so after the hospital roads "
          if desk.has_rushes { "and any rushes that are due, " }
          "each plow takes the quickest job."
        </p>
      }
      <Presets/>
      <SaveForm/>
    </section>
    <FleetSliders/>
  </aside>
}

view WeightSlider(factor: Factor) {
  live weight = desk.weights.get(factor)

  <label class="slider" data-factor={factor.name}>
    <span class="caption"><Icon name={icon_of(factor)}/>{factor.label}<b>"{@weight}"</b></span>
    <input
      type="range"
      aria-label={factor.label}
      min="0"
      max={max_weight}
      value={@weight}
      on.input={desk.set_weight(factor, value)}
    />
  </label>
}

view Presets() {
  <div class="presets" role="group" aria-label="Ready-made policies">
    for preset in presets key preset.name {
      <button
        class="small"
        aria-pressed={desk.weights == preset.weights}
        on.click={desk.set_weights(preset.weights)}
      >
        {preset.name}
      </button>
    }
    <Fairest/>
  </div>
}

view FleetSliders() {
  <section class="panel">
    <h2>"The fleet"</h2>
    <label class="slider">
      <span class="caption"><Icon name={icons.truck}/>"Plows"<b>"{desk.plows}"</b></span>
      <input
        type="range"
        aria-label="Plows"
        min="1"
        max={desk.max_plows}
        value={desk.plows}
        on.input={desk.set_plows(value)}
      />
    </label>
    <label class="slider">
      <span class="caption">
        <Icon name={icons.weight}/>"Salt in a load"<b>{desk.tons.with_noun("ton", "tons")}</b>
      </span>
      <input
        type="range"
        aria-label="Salt in a load"
        min="1"
        max={desk.max_tons}
        value={desk.tons}
        on.input={desk.set_tons(value)}
      />
    </label>
  </section>
}
