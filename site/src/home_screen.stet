// The first screen has the sweaters that someone is knitting, and those that they've ordered.
import ../../src/account
import ../../src/sweaters { Sweater }
import ./layout { Shell }
import ./standing { StatusBadge }
import ./sweater_drawing { SweaterDrawing }

view Home() at "/" in Shell {
  live everything = await Server.sweaters.mine()
  live is_knitter = await Server.account.is_knitter()
  live to_knit = @everything.filter(sweater => sweater.party is :knitter)
  live ordered = @everything.filter(sweater => sweater.party is :customer)
  live has_needles = @is_knitter or not @to_knit.is_empty()

  <title>"Sweaters"</title>
  <main class="flow">
    if @has_needles {
      <h1>"On your needles"</h1>
      if @to_knit.is_empty() {
        <p class="empty">"When a coordinator gives you a commission, it will be here."</p>
      }
      <Gallery sweaters={@to_knit}/>
    }
    if not @has_needles or not @ordered.is_empty() {
      <header>
        <h1>"Your sweaters"</h1>
        <a class="button primary" href="/order">"Order a sweater"</a>
      </header>
      if @ordered.is_empty() {
        <p class="empty">
          "You haven't ordered one yet. All that you need is a tape measure and a pattern that you like."
        </p>
      }
      <Gallery sweaters={@ordered}/>
    }
  </main>
}

// Those that are waiting for this person come first, and those that are over come last.
view Gallery(sweaters: List<Sweater>) {
  live in_order =
    sweaters.sorted_by(it => (not standing.is_turn_of(it.party, it.status), it.status.is_over()))

  if not sweaters.is_empty() {
    <ul class="gallery">
      for sweater in @in_order { <SweaterCard sweater={sweater}/> }
    </ul>
  }
}

view SweaterCard(sweater: Sweater) {
  live design = sweater.design

  <li class="card illustrated" class.canceled={sweater.status is :canceled}>
    <div class="picture">
      <SweaterDrawing
        chart={@design.pattern.chart}
        colorway={@design.colorway}
        stage={sweater.stage}
      />
    </div>
    <div class="caption">
      <h2><a href="/sweaters/{sweater.id}">{standing.title_of(sweater)}</a></h2>
      <p class="muted">{standing.whats_next(sweater)}</p>
      <div class="row">
        <StatusBadge status={sweater.status} stage={sweater.stage}/>
        if standing.is_turn_of(sweater.party, sweater.status) {
          <span class="status primary end">"Your turn"</span>
        }
      </div>
    </div>
  </li>
}
