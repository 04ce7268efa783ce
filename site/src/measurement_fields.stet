// An order's measurements.
import editing { Draft }
import ../../share/sizing { Looseness, Measurements, Tailoring }
import ./form_fields { DecimalField }
import ./wrist_warning { wrist_warning }

table Ease | label: Str | looseness: Looseness {
  close    | "Close"    | 4
  classic  | "Classic"  | 10
  roomy    | "Roomy"    | 18
}

pub view ChestFields(edit measurements: Draft<Measurements>) {
  <div class="columns">
    <MeasurementField
      label="Chest, in cm"
      hint="Measure round the fullest part, over a thin shirt."
      value={edit @measurements.chest}
      on.retype={editing.enter(edit @measurements.chest, value)}
    />
    <MeasurementField
      label="Looseness, in cm"
      hint="How much wider than the chest you'd like it."
      value={edit @measurements.looseness}
      on.retype={editing.enter(edit @measurements.looseness, value)}
    >
      <div class="segmented" role="group" aria-label="Usual amounts of looseness">
        for ease in Ease.all key ease {
          <button
            type="button"
            class="small"
            aria-pressed={@measurements.looseness.value() == ease.looseness}
            on.click={@measurements.looseness.set(ease.looseness)}
          >
            {ease.label}
          </button>
        }
      </div>
    </MeasurementField>
  </div>
}

// They're given while any of them has something in it, so emptying all four removes them.
pub view TailoringFields(edit tailoring: Draft<Tailoring?>) {
  <div class="stack" on.input={@tailoring.switch(has_typing(@tailoring))}>
    <hgroup>
      <h3>"Sleeves and length"</h3>
      <p>
        "Give all four, and each size comes with a plan for the whole sweater. Or leave all four empty, and agree them with your knitter."
      </p>
    </hgroup>
    <div class="columns">
      <MeasurementField
        label="Upper arm, in cm"
        hint="Measure round the fullest part, with the arm hanging loose."
        is_required={false}
        value={edit @tailoring.upper_arm}
        on.retype={editing.enter(edit @tailoring.upper_arm, value)}
      />
      <MeasurementField
        label="Wrist, in cm"
        hint="Measure round the wrist bone."
        is_required={false}
        warning={wrist_warning(@tailoring)}
        value={edit @tailoring.wrist}
        on.retype={editing.enter(edit @tailoring.wrist, value)}
      />
    </div>
    <div class="columns">
      <MeasurementField
        label="Sleeve length, in cm"
        hint="Measure from where the cuff should end, up to the underarm."
        is_required={false}
        value={edit @tailoring.sleeve_length}
        on.retype={editing.enter(edit @tailoring.sleeve_length, value)}
      />
      <MeasurementField
        label="Body length, in cm"
        hint="Measure from where the hem should be, up to the underarm."
        is_required={false}
        value={edit @tailoring.body_length}
        on.retype={editing.enter(edit @tailoring.body_length, value)}
      />
    </div>
  </div>
}

fn has_typing(draft: Draft<Tailoring?>) -> Bool {
  [
    draft.upper_arm.text(), draft.wrist.text(), draft.sleeve_length.text(),
    draft.body_length.text(),
  ].any(text => not text.is_blank())
}

// `children` go under the hint.
view MeasurementField(
  label: Str,
  hint: Str,
  is_required: Bool = true,
  warning: Text? = none,
  on.retype: Text,
  children: view() = view() {},
  ...input,
) {
  <div class="stack">
    <DecimalField label={label} is_required={is_required} on.retype={on.retype(value)} .../>
    if warning is some(text) { <p class="alert warning" role="status">{text}</p> }
    <small class="muted">{hint}</small>
    children()
  </div>
}
