// One commission, as its customer or its knitter sees it.
import icons { Icon }
import locale
import ../../src/journal
import ../../src/sweaters { Sweater }
import ./form_fields { AskBeforeLeaving }
import ./gauge_form { GaugeCard }
import ./journal_view { Journal }
import ./layout { Shell }
import ./needles { AboutStage, FixedSize, MoveOn }
import ./plan_view { LeftToAgree }
import ./planning_buttons { PlanningButtons }
import ./sizes { LapseNotice, Sizes }
import ./standing { OrderAgain, SweaterBadge }
import ./sweater_drawing { SweaterDrawing }
import ./tracker { Tracker }
import ./wording { cm }
import ../../share/sizing { Fit }

view SweaterScreen(id: Text) at "/sweaters/{id}" in Shell {
  live sweater = await Server.sweaters.one(id)
  live entries = await Server.journal.entries(id)
  live stalled = await Server.sweaters.stalled()
  live is_stalled = @stalled.has(@sweater.version)

  <title>{standing.title_of(@sweater)}</title>
  <AskBeforeLeaving form_ids={["gauge", "message"]}/>
  <main class="flow">
    <header>
      <hgroup>
        <h1>{standing.title_of(@sweater)}</h1>
        <p role="status">{standing.whats_next(@sweater, @is_stalled)}</p>
      </hgroup>
      <SweaterBadge sweater={@sweater} is_stalled={@is_stalled}/>
    </header>
    if @sweater.status is not :canceled {
      <Tracker status={@sweater.status} stage={@sweater.stage}/>
    }
    <div class="with-aside">
      <div class="stack">
        if @sweater.approved is some(fit) and @sweater.status is not :canceled {
          <Knitting sweater={@sweater} fit={fit} is_stalled={@is_stalled}/>
        }
        if @sweater.status is :canceled {
          <p class="alert">"This sweater won't be knitted."</p>
        }
        if @sweater.status.is_planning() { <Planning key={id} sweater={@sweater}/> }
      </div>
      <Particulars sweater={@sweater}/>
      <div class="under"><Journal sweater={@sweater} entries={@entries}/></div>
    </div>
  </main>
}

view Knitting(sweater: Sweater, fit: Fit, is_stalled: Bool) {
  if sweater.party is :knitter and sweater.status is not :finished {
    <MoveOn sweater={sweater} fit={fit}/>
  }
  if sweater.stage is some(stage) {
    if is_stalled {
      <Stopped sweater={sweater}/>
    } else if sweater.party is :customer {
      <AboutStage stage={stage}/>
    }
    <LeftToAgree design={sweater.design}/>
    <FixedSize sweater={sweater} fit={fit}/>
  }
}

view Stopped(sweater: Sweater) {
  <section class="card row">
    <p>"Another knitter can't take it over, since her gauge would differ."</p>
    <OrderAgain design={sweater.design}/>
  </section>
}

view Planning(sweater: Sweater) {
  if sweater.lapse is some(lapse) { <LapseNotice lapse={lapse}/> }
  <LeftToAgree design={sweater.design}/>
  if sweater.party is :knitter { <GaugeCard sweater={sweater}/> }
  if not sweater.sizes.is_empty() {
    <Sizes sweater={sweater}/>
  } else if sweater.party is :customer {
    <NoSizesYet sweater={sweater}/>
  }
}

view NoSizesYet(sweater: Sweater) {
  live pattern = sweater.design.pattern

  <section class="card stack">
    <h2>"Your sizes will be here"</h2>
    <p>
      "{@pattern.name} repeats every {@pattern.chart.repeat} stitches, and has to meet itself round the yoke. How wide those stitches come out depends on the hands that knit them."
    </p>
    <p>
      "Once your knitter has measured her gauge, you'll see the nearest sizes to {cm(sweater.design.measurements.wish())} that she can really knit."
    </p>
  </section>
}

view Particulars(sweater: Sweater) {
  live design = sweater.design

  <aside class="card illustrated">
    <div class="picture">
      <SweaterDrawing
        chart={@design.pattern.chart}
        colorway={@design.colorway}
        stage={sweater.stage}
      />
    </div>
    <div class="caption">
      <dl class="facts">
        <Fact name="For">{@design.wearer}</Fact>
        <Fact name="Pattern">
          "{@design.pattern.name}, {@design.pattern.chart.repeat} stitches"
        </Fact>
        <Fact name="Colors">{@design.colorway.label}</Fact>
        <Fact name="Chest">{cm(@design.measurements.chest)}</Fact>
        <Fact name="Looseness">{cm(@design.measurements.looseness)}</Fact>
        <Fact name="Wish">{cm(@design.measurements.wish())}</Fact>
        if @design.measurements.tailoring is some(tailoring) {
          <Fact name="Upper arm">{cm(tailoring.upper_arm)}</Fact>
          <Fact name="Wrist">{cm(tailoring.wrist)}</Fact>
          <Fact name="Sleeve length">{cm(tailoring.sleeve_length)}</Fact>
          <Fact name="Body length">{cm(tailoring.body_length)}</Fact>
        }
        <Fact name="Knitter">{sweater.knitter else "None yet"}</Fact>
        if sweater.gauge is some(gauge) { <Fact name="Gauge">{wording.gauge(gauge)}</Fact> }
        <Fact name="Ordered">
          if locale.local_date(sweater.ordered_at) is some(day) { {locale.date(day)} }
        </Fact>
      </dl>
      <small class="muted with-icon">
        <Icon name={icons.lock}/>
        if sweater.status is :canceled {
          "Only you see this."
        } else {
          "Only its customer and knitter see this."
        }
      </small>
      if sweater.status.is_planning() { <PlanningButtons sweater={sweater}/> }
    </div>
  </aside>
}

view Fact(name: Str, children: view()) { <div><dt>{name}</dt><dd>children()</dd></div> }
