// Where a knitter enters her gauge, and sees what it would offer her customer.
import calls { Edit, Seen }
import editing { Draft }
import form_state
import widgets/toasts
import ../../share/sizing { Gauge }
import ../../src/knitting { Gaugeable, Swatched }
import ../../src/sweaters { Sweater }
import ./chart_drawing { ChartDrawing }
import ./layout { DecimalField }
import ./wording { cm }

pub view GaugeForm(sweater: Sweater) {
  var draft = Draft.of(sweater.gauge)
  live typed: Gauge? = @draft.value() else none
  live pattern = sweater.design.pattern
  live alike = Server.knitting.to_gauge(@pattern.id)
  live others = (@alike else []).filter(it => it.id != sweater.id)
  var is_sharing = false

  // The pattern that what's in the form was entered for.
  var swatched_id = copy sweater.design.pattern.id
  var has_new_pattern = false

  // A new key starts the form over. It's emptied first, or the page would quote the old gauge back.
  task start_over {
    run while @pattern.id != @swatched_id

    @has_new_pattern = true
    @is_sharing = false
    @draft = Draft.of(sweater.gauge)
    await next_draw()
    @swatched_id = @pattern.id
  }

  // The tick goes with the box, and doesn't come back with it.
  task untick {
    run while @others.is_empty()

    @is_sharing = false
  }

  <section class="card gauge">
    <div class="stack">
      <h2>"Your gauge"</h2>
      <p class="muted">
        "Knit a swatch of {sweater.design.pattern.name} in the round, and wash it. When it's dry, count the stitches across 10 cm."
      </p>
      if @has_new_pattern and sweater.gauge is none {
        <p class="alert warning" role="status">
          "The pattern has changed to {@pattern.name}, and a gauge doesn't carry over to another pattern."
        </p>
      }
      <form
        id="gauge"
        edits={edit @draft}
        key={(sweater.id, @swatched_id)}
        on.submit={
          if @is_sharing {
            count = await share(sweater, @swatched_id, form)
            form.reset()
            toasts.show("Your gauge is saved. {how_many_took_it(count)}", kind: :success)
          } else {
            await Server.knitting.set_gauge(sweater.id, @swatched_id, form)
            toasts.show("Your gauge is saved.", kind: :success)
          }

          @is_sharing = false
        }
      >
        <DecimalField
          label="Stitches across 10 cm"
          value={edit @draft}
          on.retype={editing.enter(edit @draft, value)}
        />
        if @typed is some(gauge) and gauge != sweater.gauge {
          <Outcome sweater={sweater} gauge={gauge}/>
        }
        if not @others.is_empty() {
          // This goes by clicks. After Back, the page would put an old tick back by `on.change`.
          <label>
            <input
              type="checkbox"
              autocomplete="off"
              data-never-store=""
              checked={@is_sharing}
              on.click={@is_sharing = checked}
            />
            "Use it for my other {@pattern.name} sweaters too"
          </label>
        }
        if @is_sharing and @typed is some(gauge) { <LostApprovals others={@others} gauge={gauge}/> }
        <button class.primary={sweater.gauge is none}>"Save gauge"</button>
      </form>
    </div>
    <ChartDrawing chart={sweater.design.pattern.chart} colorway={sweater.design.colorway}/>
  </section>
}

// A mutation that takes an Edit can't return a count. This takes one all the same, so that the form
// asks about a gauge that was saved while she was typing, as it does with no tick.
fn share(sweater: Sweater, pattern_id: Str, change: Edit<Gauge?>) -> Int {
  shown = Swatched { id: sweater.id, pattern_id, gauge: sweater.gauge }

  // allow(unchecked-edit): the form asks about a new gauge, and a new pattern is refused.
  await Server.knitting.share_gauge(Seen.of(shown), form_state.typed(change))
}

view Outcome(sweater: Sweater, gauge: Gauge) {
  live design = sweater.design
  live sizes = sizing.offered(@design.measurements, gauge, @design.pattern.chart.repeat)

  <p class="alert" class.warning={sweater.approved is not none}>
    "{sweater.customer} would be offered {wording.either(@sizes)}."
    for fit in @sizes {
      if fit.plan is some(plan) {
        " At {cm(fit.around)}, the sleeve is {cm(plan.sleeve_around)} round and the yoke has {plan.yoke_repeats.with_noun("repeat", "repeats")}."
      }
    }
    if sweater.approved is not none { " Saving this cancels their approval." }
  </p>
}

view LostApprovals(others: List<Gaugeable>, gauge: Gauge) {
  live count = others.count(it => it.is_approved and it.gauge != gauge)

  if @count > 0 {
    <p class="alert warning">"Saving this cancels the approval of {other_sweaters(@count)}."</p>
  }
}

fn how_many_took_it(count: Int) -> Text {
  if count == 0 { "No other sweater took it." } else { "{other_sweaters(count)} took it too." }
}

fn other_sweaters(count: Int) -> Text { count.with_noun("other sweater", "other sweaters") }
