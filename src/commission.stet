// A commission, and the steps that take it from an order to a sweater. Each step returns the
// commission as it then is, or fails with a sentence that says why not. access.stet says who may
// take each one.
import calls
import ../share/design { Design }
import ../share/progress { Lapse, Stage, Status }
import ../share/sizing { Fit, Gauge }

pub type Phase = planning | started(Stage) | canceled

// `lapse` says why an approval was canceled, until there's another. `revision` goes up with each
// change, so that a decision from a screen that's out of date can be refused.
pub data Commission {
  customer_id: Text,
  design: Design,
  knitter_id: Text? = none,
  gauge: Gauge? = none,
  approved: Fit? = none,
  lapse: Lapse? = none,
  phase: Phase = :planning,
  ordered_at: Moment,
  changed_at: Moment,
  revision: Int = 1,
}
  where knitter_id != customer_id
    and (gauge is none or knitter_id is not none)
    and (approved is none or gauge is not none)
    and (phase is not :started(_) or approved is not none)

// There are none until the knitter has entered her gauge.
pub fn Commission.sizes(self) -> List<Fit> {
  gauge = @gauge else return []
  sizing.offered(@design.measurements, gauge, @design.pattern.chart.repeat)
}

pub fn Commission.stage(self) -> Stage? {
  if @phase is :started(stage) { stage } else { none }
}

pub fn Commission.status(self) -> Status {
  match @phase {
    :canceled => :canceled
    :started(:finished) => :finished
    :started(_) => :knitting
    :planning if @knitter_id is none => :needs_knitter
    :planning if @gauge is none => :needs_gauge
    :planning if @approved is none => :needs_approval
    :planning => :approved
  }
}

// ## Planning

// A gauge only holds for the pattern that was swatched. A different wearer or colorway leaves the
// size as it was, and so its approval too.
pub fn Commission.with_design(self, design: Design) -> Commission {
  @check_planning()
  if design.pattern != @design.pattern {
    return Commission { ..@unapproved(:pattern), design, gauge: none }
  }

  if design.measurements != @design.measurements {
    return Commission { ..@unapproved(:measurements), design }
  }

  Commission { ..self, design }
}

// No two knitters have the same gauge, so the last one's goes with her.
pub fn Commission.with_knitter(self, knitter_id: Text?) -> Commission {
  @check_planning()
  if knitter_id == @customer_id { fail calls.invalid("Nobody can knit their own commission.") }
  if knitter_id == @knitter_id { return self }
  Commission { ..@unapproved(:knitter), knitter_id, gauge: none }
}

pub fn Commission.with_gauge(self, gauge: Gauge) -> Commission {
  @check_planning()
  if @knitter_id is none { fail calls.invalid("This commission has no knitter yet.") }
  if @gauge == gauge { return self }
  Commission { ..@unapproved(:gauge), gauge }
}

pub fn Commission.with_approval(self, repeats: Int) -> Commission {
  // The rules would all hold if nothing could be approved, so this says exactly what can.
  claim succeeds == (@phase is :planning and any fit in @sizes() { fit.repeats == repeats })
  claim if succeeds { result.approved?.repeats == repeats }

  @check_planning()
  fit = @sizes().first_where(size => size.repeats == repeats)
    else fail calls.invalid("That size isn't on offer.")
  Commission { ..self, approved: fit, lapse: none }
}

pub fn Commission.without_approval(self) -> Commission {
  @check_planning()
  Commission { ..self, approved: none }
}

pub fn Commission.canceled(self) -> Commission {
  @check_planning()
  Commission { ..self, phase: :canceled }
}

// The association can turn down an order that no knitter has.
pub fn Commission.declined(self) -> Commission {
  if @knitter_id is not none {
    fail calls.invalid("It has a knitter, so it can't be declined.")
  }

  @canceled()
}

fn Commission.unapproved(self, cause: Lapse) -> Commission {
  if @approved is none { self } else { Commission { ..self, approved: none, lapse: cause } }
}

pub fn Commission.check_planning(self) {
  match @phase {
    :planning => {}
    :started(_) => fail calls.invalid("Knitting has started, so nothing can be changed now.")
    :canceled => fail was_canceled()
  }
}

pub fn was_canceled() -> calls.CallError { calls.invalid("This commission has been canceled.") }

// ## Knitting

// Starts the knitting, or takes it to its next stage.
pub fn Commission.moved_on(self) -> Commission {
  claim succeeds == (@status() is :approved | :knitting)

  stage: Stage = match @phase {
    :canceled => fail was_canceled()
    :planning if @approved is none => fail calls.invalid("The customer hasn't approved a size.")
    :planning => :body
    :started(current) => current.next() else fail calls.invalid("This sweater is finished.")
  }

  Commission { ..self, phase: :started(stage) }
}
