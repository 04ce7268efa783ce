// A sweater on the needles: the size that's now fixed, and the knitter's chart and buttons.
import calls
import icons { Icon }
import widgets/dialog
import ../../share/progress { Stage }
import ../../share/sizing { Fit }
import ../../src/knitting
import ../../src/sweaters { Sweater }
import ./chart_drawing { ChartDrawing }
import ./plan_view { Instructions }
import ./sizes { SizeFacts }
import ./wording

pub view MoveOn(sweater: Sweater, fit: Fit) {
  live decision = calls.deciding_on(sweater.version)
  live step = step_after(sweater.stage)
  live lines = fit.plan.map(
    plan => plan_view.instructions(sweater.stage else :body, fit.stitches, plan)
  ) else []

  // This asks first, since no step can be undone.
  fn move_on() {
    detail = if sweater.stage is none {
      "After this, neither of you can change the size, the gauge or anything else."
    } else {
      "{sweater.customer} will be told. You can't go back a stage."
    }

    if await dialog.confirm("{@step}?", detail: detail, accept: "Yes", decline: "Not yet") {
      await Server.knitting.move_on(@decision.seen)
    }
  }

  <section class="card row now">
    <div>
      <h2>{sweater.stage?.label else "Ready to cast on"}</h2>
      if @lines.is_empty() {
        <p class="muted">"{fit.stitches} stitches round the chest, for {wording.cm(fit.around)}"</p>
      } else {
        <Instructions lines={@lines}/>
      }
    </div>
    <button class="primary end" on.click={await move_on()}>{@step}</button>
  </section>
}

table step_after(stage: Stage?) -> Text {
  none           => "Start knitting"
  some(:body)    => "Move on to the sleeves"
  some(:sleeves) => "Move on to the yoke"
  some(:yoke)    => "Move on to washing"
  else           => "Mark it finished"
}

// Tells a customer who doesn't knit what's going on.
pub view AboutStage(stage: Stage) {
  <section class="card now">
    <h2>{stage.label}</h2>
    <p class="muted">{about(stage)}</p>
  </section>
}

table about(stage: Stage) -> Str {
  :body     => "The body is knitted first, in one seamless tube from the hem to the underarms."
  :sleeves  => "Each sleeve is another tube, which widens from the cuff to the underarm."
  :yoke     => "The body and the sleeves are now on one long needle, and the pattern is growing toward the neck."
  :washing  => "It's off the needles. A wash softens the wool, and it then dries flat, to its size."
  :finished => "It's ready to wear. Write to your knitter below, to arrange how you'll get it."
}

pub view FixedSize(sweater: Sweater, fit: Fit) {
  <section class="card stack">
    <h2>"The approved size"</h2>
    <div class="side-by-side">
      <SizeFacts design={sweater.design} fit={fit} party={sweater.party}/>
      if sweater.party is :knitter {
        <ChartDrawing chart={sweater.design.pattern.chart} colorway={sweater.design.colorway}/>
      }
    </div>
    <p class="muted with-icon">
      <Icon name={icons.lock}/>
      "Knitting has started, so nothing can be changed now."
    </p>
  </section>
}
