// The sizes that are on offer, from which the customer approves one.
import calls
import icons { Icon }
import ../../share/design { Design }
import ../../share/progress { Lapse }
import ../../share/sizing { Fit }
import ../../src/orders
import ../../src/sweaters { Party, Sweater }
import ./plan_view { PlanInBrief, WholePlan }
import ./tape { Tape }
import ./wording { cm }
import ./yoke { YokeRing }

pub view Sizes(sweater: Sweater) {
  live decision = calls.deciding_on(sweater.version)
  live is_customer = sweater.party is :customer

  <section class="card stack">
    <h2>
      if sweater.sizes.size == 1 { "An exact fit" } else { "The two nearest sizes" }
    </h2>
    <p class="muted">{explanation(sweater)}</p>
    <Tape measurements={sweater.design.measurements} sizes={sweater.sizes}/>
    <ul
      class="sizes"
      class.with-whole-plans={
        not @is_customer and sweater.design.measurements.tailoring is not none
      }
    >
      for fit in sweater.sizes {
        <li class.chosen={fit == sweater.approved}>
          <SizeFacts design={sweater.design} fit={fit} party={sweater.party}/>
          if fit == sweater.approved {
            <p class="with-icon success approved"><Icon name={icons.circle_check}/>"Approved"</p>
          } else if @is_customer {
            <button
              class.primary={sweater.approved is none}
              on.click={await Server.orders.approve(@decision.seen, fit.repeats)}
            >
              "Approve {cm(fit.around)}"
            </button>
          }
        </li>
      }
    </ul>
    if @is_customer and sweater.approved is not none {
      <p class="muted">
        "You can change your mind until the knitting starts. "
        <button class="link" on.click={await Server.orders.take_back_approval(@decision.seen)}>
          "Take back my approval"
        </button>
      </p>
    }
  </section>
}

fn explanation(sweater: Sweater) -> Text {
  (some(gauge), pattern) = (sweater.gauge, sweater.design.pattern) else return ""
  "At {wording.gauge(gauge)}, one repeat of {pattern.name} is about {cm(sizing.width_of(pattern.chart.repeat, gauge))} wide. The yoke only closes on a whole number of them."
}

pub view SizeFacts(design: Design, fit: Fit, party: Party) {
  live chart = design.pattern.chart
  live room = fit.room(design.measurements)
  live repeats = fit.plan?.yoke_repeats else fit.repeats

  <div class="size">
    <div class="yoke">
      <YokeRing
        chart={@chart}
        colorway={design.colorway}
        repeats={@repeats}
        counts_chest={fit.plan is none}
      />
      <span aria-hidden="true">"×{@repeats}"</span>
    </div>
    <p class="counted muted">
      if fit.plan is none {
        "Counted round the chest"
      } else {
        "{@repeats.with_noun("repeat", "repeats")} round the yoke"
      }
    </p>
    <strong class="around">{cm(fit.around)}</strong>
    <p class="difference">{wording.difference(fit, design.measurements)}</p>
    <p class="count muted">
      if fit.plan is none {
        "{fit.repeats.with_noun("repeat", "repeats")} of {@chart.repeat}, or {fit.stitches} stitches"
      } else {
        "{fit.stitches} stitches round the chest"
      }
    </p>
    if @room < 0 {
      <p class="room warning">"{cm(@room.abs())} smaller than the chest, so it will be tight"</p>
    } else {
      <p class="room muted">"{cm(@room)} looser than the chest"</p>
    }
    if fit.plan is some(plan) {
      match party {
        :customer => <PlanInBrief design={design} plan={plan}/>
        :knitter => <WholePlan body={fit.stitches} plan={plan}/>
      }
    }
  </div>
}

pub view LapseNotice(lapse: Lapse) {
  <p class="alert warning">"The approval was canceled, because {wording.cause(lapse)}."</p>
}
