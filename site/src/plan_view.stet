// A size's plan, in brief for its customer and in full for its knitter.
import ../../share/design { Design }
import ../../share/plan { Plan }
import ../../share/progress { Stage }
import ./wording { cm }

pub view PlanInBrief(design: Design, plan: Plan) {
  <div class="brief">
    <p>"Sleeves " <strong>{cm(plan.sleeve_around)}</strong> " round"</p>
    if design.measurements.tailoring is some(tailoring) {
      <p class="muted">"{cm(plan.sleeve_around - tailoring.upper_arm)} wider than the arm"</p>
    }
    <p>"Sleeves " <strong>{cm(plan.sleeve_length)}</strong> " long"</p>
    <p>"Body " <strong>{cm(plan.body_length)}</strong> " long"</p>
    <p class="muted">"Both to the underarm"</p>
  </div>
}

// `body` is the body's stitches.
pub view WholePlan(body: Int, plan: Plan) {
  <div class="whole-plan">
    for stage in [Stage.body, :sleeves, :yoke] key stage {
      <h3>{stage.label}</h3>
      <Instructions lines={instructions(stage, body, plan)}/>
    }
  </div>
}

pub view Instructions(lines: List<Text>) {
  <ul class="instructions">
    for place, line in lines key place { <li>{line}</li> }
  </ul>
}

// What the knitter needs at a stage, in the order that she knits it.
pub fn instructions(stage: Stage, body: Int, plan: Plan) -> List<Text> {
  underarm = plan.underarm.with_noun("stitch", "stitches")
  match stage {
    :body => ["{body} stitches for {cm(plan.body_length)}", "Set aside {underarm} at each underarm"]
    :sleeves => [
      "A cuff of {plan.cuff} stitches",
      increases(plan),
      "{plan.sleeve} stitches at the top, {cm(plan.sleeve_around)} round",
      "{cm(plan.sleeve_length)} to the underarm",
      "Set aside {underarm} at the underarm",
    ]
    :yoke => [
      "{body} + 2 × {plan.sleeve} − 4 × {plan.underarm} = {plan.yoke} stitches",
      plan.yoke_repeats.with_noun("repeat", "repeats"),
    ]
    :washing | :finished => []
  }
}

fn increases(plan: Plan) -> Text {
  spacing = plan.spacing else return "No increases: the sleeve is straight"
  if plan.pairs == 1 { return "1 pair of increases, after {cm(spacing)}" }
  "{plan.pairs} pairs of increases, {cm(spacing)} apart"
}

pub view LeftToAgree(design: Design) {
  if design.measurements.tailoring is none {
    <p class="alert">"Sleeves and length are for the customer and the knitter to agree."</p>
  }
}
