// Where a commission stands, in words for the person who is looking at it.
import ../../share/design { Design }
import ../../share/progress { Stage, Status }
import ../../src/sweaters { Party, Sweater }

pub fn title_of(sweater: Sweater) -> Text {
  title = "{sweater.design.pattern.name} for {sweater.design.wearer}"
  if sweater.party is :knitter { "{sweater.customer}'s {title}" } else { title }
}

pub table is_turn_of(party: Party, status: Status) -> Bool {
  :customer | :needs_approval           => true
  :knitter  | :needs_gauge or :approved => true
  _         | _                         => false
}

// A sweater is stalled while its knitter is disabled, which only its customer can be here to see.
pub fn whats_next(sweater: Sweater, is_stalled: Bool) -> Text {
  if is_stalled { return while_stalled(sweater) }
  if sweater.party is :knitter { for_knitter(sweater) } else { for_customer(sweater) }
}

fn while_stalled(sweater: Sweater) -> Text {
  cause = "{sweater.knitter else "Your knitter"} is no longer working on it"
  if sweater.status.is_planning() {
    "{cause}. We'll find you another knitter."
  } else {
    "{cause}, so the knitting has stopped."
  }
}

fn for_customer(sweater: Sweater) -> Text {
  knitter = sweater.knitter else "Your knitter"
  match sweater.status {
    :needs_knitter => "We're finding you a knitter."
    :needs_gauge => "{knitter} is knitting a swatch to measure her gauge."
    :needs_approval => "Your sizes are ready. Choose one."
    :approved => "{knitter} can cast on now."
    :knitting => "{knitter} is {work_at(sweater.stage)}."
    :finished => "Your sweater is finished."
    :canceled => "This commission was canceled."
  }
}

fn for_knitter(sweater: Sweater) -> Text {
  match sweater.status {
    :needs_knitter | :needs_gauge => "Knit a swatch, and enter your gauge."
    :needs_approval => "{sweater.customer} is choosing a size."
    :approved => "The size is approved, so you can cast on."
    :knitting => "You're {work_at(sweater.stage)}."
    :finished => "You've finished this sweater."
    :canceled => "This commission was canceled."
  }
}

table work_at(stage: Stage?) -> Str {
  some(:body)    => "knitting the body"
  some(:sleeves) => "knitting the sleeves"
  some(:yoke)    => "knitting the yoke"
  else           => "washing it and drying it to shape"
}

pub view SweaterBadge(sweater: Sweater, is_stalled: Bool) {
  if is_stalled and sweater.status is :knitting {
    <span class="badge danger">"Stopped"</span>
  } else {
    <StatusBadge status={sweater.status.shown(is_stalled)} stage={sweater.stage}/>
  }
}

// The form begins from the same pattern and colors.
pub view OrderAgain(design: Design) {
  <a class="button end" href="/order?pattern={design.pattern.id}&colors={design.colorway.name}">
    "Order again"
  </a>
}

pub view StatusBadge(status: Status, stage: Stage?) {
  <span class="badge {tone_of(status)}">{badge_text(status, stage)}</span>
}

pub fn badge_text(status: Status, stage: Stage?) -> Text {
  if status is :knitting and stage is some(current) { current.label } else { status.label }
}

table tone_of(status: Status) -> Literal {
  :needs_knitter or :needs_gauge or :needs_approval => "warning"
  :approved or :knitting                            => "hue-1"
  :finished                                         => "success"
  :canceled                                         => "muted"
}
