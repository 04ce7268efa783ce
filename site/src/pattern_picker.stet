// The patterns to choose from for an order.
import editing { Draft }
import ../../share/colorway { Colorway }
import ../../share/pattern { Pattern }
import ../../share/sizing { Gauge, Measurements }
import ./wording
import ./yoke { YokeRing }

// The knitter's gauge, and the pattern that it's for.
pub data KnownGauge { pattern_id: Text, gauge: Gauge }

// Once there's a gauge, each pattern shows the sizes that `wanted` comes to at that gauge.
pub view PatternPicker(
  edit chosen_id: Draft<Text>,
  book: List<Pattern>,
  colorway: Colorway,
  wanted: Measurements?,
  known_gauge: KnownGauge?,
) {
  if known_gauge is not none {
    <p class="muted">
      "Under each pattern are the sizes that it comes to at your knitter's gauge. For the patterns that she hasn't swatched they're estimates, since her gauge may differ."
    </p>
  }
  <div class="patterns" role="radiogroup" aria-label="Pattern">
    for pattern in book {
      <label class="pattern">
        <input
          type="radio"
          class="sr-only"
          aria-label={pattern.name}
          value={pattern.id}
          checked={edit @chosen_id}
        />
        <Sample pattern={pattern} colorway={colorway}/>
        if known_gauge is some(known) and wanted is some(measurements) {
          <span class="nearest">
            {wording.either(sizing.offered(measurements, known.gauge, pattern.chart.repeat))}
          </span>
          if pattern.id != known.pattern_id { <small class="estimate">"Estimate"</small> }
        }
      </label>
    }
  </div>
}

view Sample(pattern: Pattern, colorway: Colorway) {
  live chart = pattern.chart

  <YokeRing chart={@chart} colorway={colorway} repeats={yoke.typical_repeats(@chart)}/>
  <strong>{pattern.name}</strong>
  <small>"{@chart.repeat}-stitch repeat"</small>
}
