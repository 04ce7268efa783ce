// Where a knitter enters her gauge, and sees what it would offer her customer.
import editing { Draft }
import widgets/toasts
import ../../share/sizing { Gauge }
import ../../src/knitting
import ../../src/sweaters { Sweater }
import ./chart_drawing { ChartDrawing }
import ./layout { DecimalField }
import ./wording { cm }

pub view GaugeForm(sweater: Sweater) {
  var draft = Draft.of(sweater.gauge)
  live typed: Gauge? = @draft.value() else none

  <section class="card gauge">
    <div class="stack">
      <h2>"Your gauge"</h2>
      <p class="muted">
        "Knit a swatch of {sweater.design.pattern.name} in the round, and wash it. When it's dry, count the stitches across 10 cm."
      </p>
      <form
        id="gauge"
        edits={edit @draft}
        key={sweater.id}
        on.submit={
          await Server.knitting.set_gauge(sweater.id, form)
          toasts.show("Your gauge is saved.", kind: :success)
        }
      >
        <DecimalField
          label="Stitches across 10 cm"
          value={edit @draft}
          on.retype={editing.enter(edit @draft, value)}
        />
        if @typed is some(gauge) and gauge != sweater.gauge {
          <Outcome sweater={sweater} gauge={gauge}/>
        }
        <button class.primary={sweater.gauge is none}>"Save gauge"</button>
      </form>
    </div>
    <ChartDrawing chart={sweater.design.pattern.chart} colorway={sweater.design.colorway}/>
  </section>
}

view Outcome(sweater: Sweater, gauge: Gauge) {
  live design = sweater.design
  live sizes = sizing.offered(@design.measurements, gauge, @design.pattern.chart.repeat)

  <p class="alert" class.warning={sweater.approved is not none}>
    "{sweater.customer} would be offered {wording.either(@sizes)}."
    for fit in @sizes {
      if fit.plan is some(plan) {
        " At {cm(fit.around)}, the sleeve is {cm(plan.sleeve_around)} round and the yoke has {plan.yoke_repeats.with_noun("repeat", "repeats")}."
      }
    }
    if sweater.approved is not none { " Saving this cancels their approval." }
  </p>
}
