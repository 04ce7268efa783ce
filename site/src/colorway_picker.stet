// A row of swatches to choose a colorway from.
import ../../share/colorway { Colorway }

pub view ColorwayPicker(chosen: Colorway, on.choose: Colorway) {
  <div class="row" role="group" aria-label="Colors">
    for colorway in Colorway.all key colorway {
      <button
        type="button"
        class="plain swatch"
        aria-label={colorway.label}
        title={colorway.label}
        aria-pressed={colorway == chosen}
        on.click={on.choose(colorway)}
      >
        <svg viewBox="-10 -10 20 20" aria-hidden="true">
          <circle r="10" fill={colorway.main}/>
          <circle r="5" fill={colorway.first}/>
          <circle r="2.5" fill={colorway.second}/>
        </svg>
      </button>
    }
    <span class="muted">{chosen.label}</span>
  </div>
}
