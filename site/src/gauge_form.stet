// Where a knitter enters her gauge, and sees what it would offer her customer.
import calls { Edit, Seen }
import editing { Draft }
import form_state
import widgets/toasts
import ../../share/sizing { Gauge }
import ../../src/knitting { SweaterAsShown }
import ../../src/sweaters { Sweater }
import ./chart_drawing { ChartDrawing }
import ./form_fields { DecimalField }
import ./sharing_box { SharingBox, sharing }
import ./wording { cm }

pub view GaugeCard(sweater: Sweater) {
  live pattern = sweater.design.pattern
  var has_started_over = false

  <section class="card gauge">
    <div class="stack">
      <h2>"Your gauge"</h2>
      <p class="muted">
        "Knit a swatch of {@pattern.name} in the round, and wash it. When it's dry, count the stitches across 10 cm."
      </p>
      if @has_started_over and sweater.gauge is none {
        <p class="alert warning" role="status">
          "The pattern has changed to {@pattern.name}, and a gauge doesn't carry over to another pattern."
        </p>
      }
      <GaugeForm sweater={sweater} on.start_over={@has_started_over = true}/>
    </div>
    <ChartDrawing chart={@pattern.chart} colorway={sweater.design.colorway}/>
  </section>
}

view GaugeForm(sweater: Sweater, on.start_over) {
  var draft = Draft.of(sweater.gauge)
  live typed: Gauge? = @draft.value() else none
  live choice = sharing(sweater)
  live typed_for = form_pattern(sweater.design.pattern.id, on.change: empty_form())

  fn empty_form() {
    @draft = Draft.of(sweater.gauge)
    on.start_over()
  }

  <form
    id="gauge"
    edits={edit @draft}
    key={(sweater.id, @typed_for.id)}
    on.submit={
      if @choice.is_ticked {
        await save_for_all(sweater, @typed_for.id, form)
        form.reset()
      } else {
        await save_for_one(sweater, @typed_for.id, form)
      }

      @choice.count_save()
    }
  >
    <DecimalField
      label="Stitches across 10 cm"
      value={edit @draft}
      on.retype={editing.enter(edit @draft, value)}
    />
    if @typed is some(gauge) and gauge != sweater.gauge {
      <Outcome sweater={sweater} gauge={gauge}/>
    }
    <SharingBox choice={@choice} pattern_name={sweater.design.pattern.name} gauge={@typed}/>
    <button class.primary={sweater.gauge is none}>"Save gauge"</button>
  </form>
}

// The pattern that what's in the form was typed for. A save names it, so that the server can refuse
// a gauge for another. It's also the form's key, so that a new pattern starts the form over.
//
// When the sweater's pattern changes, `on.change` empties the field, and `id` lags one draw behind.
// The form only finds that it's empty when it's drawn. If its key changed sooner, the page would
// take the old gauge for lost typing, and quote it back to her. The lag also keeps the old gauge
// from ever being saved under the new pattern's id.
helper form_pattern(sweaters_pattern_id: Text, on.change) {
  live latest = sweaters_pattern_id
  pub var id = copy sweaters_pattern_id

  task follow {
    run while @id != @latest

    on.change()
    await next_draw()
    @id = @latest
  }
}

fn save_for_one(sweater: Sweater, pattern_id: Str, change: Edit<Gauge?>) {
  await Server.knitting.set_gauge(sweater.id, pattern_id, change)
  toasts.show("Your gauge is saved.", kind: :success)
}

// A mutation that takes an Edit can't return a count. This takes one all the same, so that the form
// asks about a gauge that was saved while she was typing, as it does with no tick. The form isn't
// told that it's saved, so it has to be reset.
fn save_for_all(sweater: Sweater, pattern_id: Str, change: Edit<Gauge?>) {
  shown = SweaterAsShown { id: sweater.id, pattern_id, gauge: sweater.gauge }

  // allow(unchecked-edit): the form asks about a new gauge, and a new pattern is refused.
  count = await Server.knitting.share_gauge(Seen.of(shown), form_state.typed(change))
  toasts.show("Your gauge is saved. {sharing_box.how_many_took_it(count)}", kind: :success)
}

view Outcome(sweater: Sweater, gauge: Gauge) {
  live design = sweater.design
  live sizes = sizing.offered(@design.measurements, gauge, @design.pattern.chart.repeat)

  <p class="alert" class.warning={sweater.approved is not none}>
    "{sweater.customer} would be offered {wording.either(@sizes)}."
    for fit in @sizes {
      if fit.plan is some(plan) {
        " At {cm(fit.around)}, the sleeve is {cm(plan.sleeve_around)} round and the yoke has {plan.yoke_repeats.with_noun("repeat", "repeats")}."
      }
    }
    if sweater.approved is not none { " Saving this cancels their approval." }
  </p>
}
