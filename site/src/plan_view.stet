// A size's plan.
import ../../share/design { Design }
import ../../share/plan { Plan }
import ./wording { cm }

pub view PlanInBrief(design: Design, plan: Plan) {
  <div class="brief">
    <p>"Sleeves " <strong>{cm(plan.sleeve_around)}</strong> " round"</p>
    if design.measurements.tailoring is some(tailoring) {
      <p class="muted">"{cm(plan.sleeve_around - tailoring.upper_arm)} wider than the arm"</p>
    }
    <p>"Sleeves " <strong>{cm(plan.sleeve_length)}</strong> " long"</p>
    <p>"Body " <strong>{cm(plan.body_length)}</strong> " long"</p>
    <p class="muted">"Both to the underarm"</p>
  </div>
}

pub view LeftToAgree(design: Design) {
  if design.measurements.tailoring is none {
    <p class="alert">"Sleeves and length are for the customer and the knitter to agree."</p>
  }
}
