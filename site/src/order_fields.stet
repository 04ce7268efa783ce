// The fields of an order, with a picture of the sweater that they describe.
import editing { Draft }
import icons { Icon }
import unicode
import ../../share/colorway { Colorway }
import ../../share/pattern { Pattern }
import ../../share/sizing { Cm, Gauge, Looseness, Measurements, Tailoring }
import ../../src/orders { Order }
import ./colorway_picker { ColorwayPicker }
import ./form_fields { DecimalField, Field }
import ./sweater_drawing { SweaterDrawing }
import ./wording { cm }
import ./yoke { YokeRing }

table Ease | label: Str | looseness: Looseness {
  close    | "Close"    | 4
  classic  | "Classic"  | 10
  roomy    | "Roomy"    | 18
}

// The knitter's gauge, and the pattern that it's for.
pub data KnownGauge { pattern_id: Text, gauge: Gauge }

// `children` go under the picture, and end with the form's buttons. Once there's a gauge, each
// pattern shows the sizes that it comes to at that gauge.
pub view OrderFields(
  edit order: Draft<Order>,
  book: List<Pattern>,
  known_gauge: KnownGauge? = none,
  children: view(),
) {
  live colorway = @order.colorway.value() else Colorway.ash
  live chosen =
    book.first_where(pattern => pattern.id == @order.pattern_id.text()).map(it => copy it)

  <div class="with-aside">
    <div class="stack">
      <section class="card stack">
        <h2>"Measurements"</h2>
        <Field
          label="Who is it for?"
          value={edit @order.wearer}
          placeholder="Your own name, or theirs"
          autocomplete="off"
          required
        />
        <MeasurementFields measurements={edit @order.measurements}/>
        <TailoringFields tailoring={edit @order.measurements.tailoring}/>
        <p class="muted with-icon">
          <Icon name={icons.lock}/>
          "Only you and your knitter will see these."
        </p>
      </section>
      <section class="card stack">
        <h2>"Pattern and colors"</h2>
        if known_gauge is not none {
          <p class="muted">
            "Under each pattern are the sizes that it comes to at your knitter's gauge. For the patterns that she hasn't swatched they're estimates, since her gauge may differ."
          </p>
        }
        <div class="patterns" role="radiogroup" aria-label="Pattern">
          for pattern in book {
            <PatternChoice
              order={edit @order}
              pattern={pattern}
              colorway={@colorway}
              known_gauge={known_gauge}
            />
          }
        </div>
        <ColorwayPicker chosen={@colorway} on.choose={@order.colorway.set(value)}/>
      </section>
    </div>
    <aside class="card illustrated">
      if @chosen is some(pattern) {
        <div class="picture"><SweaterDrawing chart={pattern.chart} colorway={@colorway}/></div>
      }
      <div class="caption">
        <h2>"{@chosen?.name else "A sweater"} in {@colorway.label.lower_ascii()}"</h2>
        if round_the_chest(@order.measurements) is some(wanted) {
          <p class="wish">
            "You're wishing for " <strong>{cm(wanted.wish())}</strong> " round the chest."
          </p>
        }
        children()
      </div>
    </aside>
  </div>
}

// The wish and its sizes stay in sight while the other four measurements are half entered.
fn round_the_chest(draft: Draft<Measurements>) -> Measurements? {
  Measurements { chest: try draft.chest.value(), looseness: try draft.looseness.value() }
}

view PatternChoice(
  edit order: Draft<Order>,
  pattern: Pattern,
  colorway: Colorway,
  known_gauge: KnownGauge?,
) {
  <label class="pattern">
    <input
      type="radio"
      class="sr-only"
      aria-label={pattern.name}
      value={pattern.id}
      checked={edit @order.pattern_id}
    />
    <YokeRing
      chart={pattern.chart}
      colorway={colorway}
      repeats={yoke.typical_repeats(pattern.chart)}
    />
    <strong>{pattern.name}</strong>
    <small>"{pattern.chart.repeat}-stitch repeat"</small>
    if known_gauge is some(known) and round_the_chest(@order.measurements) is some(wanted) {
      <span class="nearest">
        {wording.either(sizing.offered(wanted, known.gauge, pattern.chart.repeat))}
      </span>
      if pattern.id != known.pattern_id { <small class="estimate">"Estimate"</small> }
    }
  </label>
}

view MeasurementFields(edit measurements: Draft<Measurements>) {
  <div class="columns">
    <div class="stack">
      <DecimalField
        label="Chest, in cm"
        value={edit @measurements.chest}
        on.retype={editing.enter(edit @measurements.chest, value)}
      />
      <small class="muted">"Measure round the fullest part, over a thin shirt."</small>
    </div>
    <div class="stack">
      <DecimalField
        label="Looseness, in cm"
        value={edit @measurements.looseness}
        on.retype={editing.enter(edit @measurements.looseness, value)}
      />
      <small class="muted">"How much wider than the chest you'd like it."</small>
      <div class="segmented" role="group" aria-label="Usual amounts of looseness">
        for ease in Ease.all key ease {
          <button
            type="button"
            class="small"
            aria-pressed={@measurements.looseness.value() == ease.looseness}
            on.click={@measurements.looseness.set(ease.looseness)}
          >
            {ease.label}
          </button>
        }
      </div>
    </div>
  </div>
}

// They're given while any of them has something in it, so emptying all four removes them.
view TailoringFields(edit tailoring: Draft<Tailoring?>) {
  <div class="stack" on.input={@tailoring.switch(has_typing(@tailoring))}>
    <hgroup>
      <h3>"Sleeves and length"</h3>
      <p>
        "Give all four, and each size comes with a plan for the whole sweater. Or leave all four empty, and agree them with your knitter."
      </p>
    </hgroup>
    <div class="columns">
      <div class="stack">
        <DecimalField
          label="Upper arm, in cm"
          is_required={false}
          value={edit @tailoring.upper_arm}
          on.retype={editing.enter(edit @tailoring.upper_arm, value)}
        />
        <small class="muted">"Measure round the fullest part, with the arm hanging loose."</small>
      </div>
      <div class="stack">
        <DecimalField
          label="Wrist, in cm"
          is_required={false}
          value={edit @tailoring.wrist}
          on.retype={editing.enter(edit @tailoring.wrist, value)}
        />
        if is_wrist_wider(@tailoring) {
          <p class="alert warning" role="status">
            "This is wider than the upper arm. Have the two been swapped?"
          </p>
        }
        <small class="muted">"Measure round the wrist bone."</small>
      </div>
    </div>
    <div class="columns">
      <div class="stack">
        <DecimalField
          label="Sleeve length, in cm"
          is_required={false}
          value={edit @tailoring.sleeve_length}
          on.retype={editing.enter(edit @tailoring.sleeve_length, value)}
        />
        <small class="muted">"Measure from where the cuff should end, up to the underarm."</small>
      </div>
      <div class="stack">
        <DecimalField
          label="Body length, in cm"
          is_required={false}
          value={edit @tailoring.body_length}
          on.retype={editing.enter(edit @tailoring.body_length, value)}
        />
        <small class="muted">"Measure from where the hem should be, up to the underarm."</small>
      </div>
    </div>
  </div>
}

fn has_typing(draft: Draft<Tailoring?>) -> Bool {
  [
    draft.upper_arm.text(), draft.wrist.text(), draft.sleeve_length.text(),
    draft.body_length.text(),
  ].any(text => not text.is_blank())
}

// Whatever the order would save is what's compared.
fn is_wrist_wider(draft: Draft<Tailoring?>) -> Bool {
  wrist: Cm = draft.wrist.value() else refused_figure(draft.wrist.text()) else return false
  upper_arm: Cm =
    draft.upper_arm.value() else refused_figure(draft.upper_arm.text()) else return false
  wrist > upper_arm
}

// A swap can also put a figure outside its field's limits, and a draft then only gives its text.
// This respells that as a field does, and reads it with no limits.
fn refused_figure(text: Str) -> Cm? {
  var plain = ""
  for c in text.chars {
    match c {
      '\u{200e}' | '\u{200f}' | '\u{61c}' => {}  // marks of direction
      '\u{feff}' => plain.add(" ")
      '．' | '٫' => plain.add(".")
      else => if unicode.digit_value(c) is some(digit) {
        plain.add("{digit}")
      } else {
        plain.push_char(c)
      }
    }
  }

  var unlimited = Draft<Cm>.blank()
  editing.enter(edit unlimited, unicode.trim(plain))
  unlimited.value()
}
