// The first screen has the sweaters that someone is knitting, and those that they've ordered.
import ../../src/account
import ../../src/changes { Version }
import ../../src/sweaters { Dropped, Listed, Sweater }
import ./layout { Shell }
import ./standing { OrderAgain, StatusBadge, SweaterBadge }
import ./sweater_drawing { SweaterDrawing }

view Home() at "/" in Shell {
  live everything = await Server.sweaters.mine()
  live stalled = await Server.sweaters.stalled()
  live is_knitter = await Server.account.is_knitter()
  live to_knit = @everything.filter(row => not is_ordered(row))
  live ordered = @everything.filter(is_ordered)
  live has_needles = @is_knitter or not @to_knit.is_empty()

  <title>"Sweaters"</title>
  <main class="flow">
    if @has_needles {
      <h1>"On your needles"</h1>
      if @to_knit.is_empty() {
        <p class="empty">"When a coordinator gives you a commission, it will be here."</p>
      }
      <Gallery rows={@to_knit} stalled={[]}/>
    }
    if not @has_needles or not @ordered.is_empty() {
      <header>
        <h1>"Your sweaters"</h1>
        <a class="button primary" href="/order">"Order a sweater"</a>
      </header>
      if @ordered.is_empty() {
        <p class="empty">
          "You haven't ordered one yet. All that you need is a tape measure and a pattern that you like."
        </p>
      }
      <Gallery rows={@ordered} stalled={@stalled}/>
    }
  </main>
}

fn is_ordered(row: Listed) -> Bool { row.item is :sweater(sweater) and sweater.party is :customer }

// Those that are waiting for this person come first, and those that are over come last.
fn place_of(row: Listed) -> (Bool, Bool) {
  :sweater(sweater) = row.item else return (true, true)
  (not standing.is_turn_of(sweater.party, sweater.status), sweater.status.is_over())
}

view Gallery(rows: List<Listed>, stalled: List<Version>) {
  if not rows.is_empty() {
    <ul class="gallery">
      for row in rows.sorted_by(place_of) {
        match row.item {
          :sweater(sweater) => <SweaterCard
            sweater={sweater}
            is_stalled={stalled.has(sweater.version)}
          />
          :dropped(dropped) => <DroppedCard dropped={dropped}/>
        }
      }
    </ul>
  }
}

view SweaterCard(sweater: Sweater, is_stalled: Bool) {
  live design = sweater.design

  <li class="card illustrated" class.canceled={sweater.status is :canceled}>
    <div class="picture">
      <SweaterDrawing
        chart={@design.pattern.chart}
        colorway={@design.colorway}
        stage={sweater.stage}
      />
    </div>
    <div class="caption">
      <h2><a href="/sweaters/{sweater.id}">{standing.title_of(sweater)}</a></h2>
      <p class="muted">{standing.whats_next(sweater, is_stalled)}</p>
      <div class="row">
        <SweaterBadge sweater={sweater} is_stalled={is_stalled}/>
        if is_stalled {
          if sweater.status is :knitting {
            <div class="again end"><OrderAgain design={@design}/></div>
          }
        } else if standing.is_turn_of(sweater.party, sweater.status) {
          <span class="status primary end">"Your turn"</span>
        }
      </div>
    </div>
  </li>
}

// It has no link, since there's no more for her to see.
view DroppedCard(dropped: Dropped) {
  <li class="card illustrated canceled">
    <div class="picture">
      <SweaterDrawing chart={dropped.pattern.chart} colorway={dropped.colorway}/>
    </div>
    <div class="caption">
      <h2>"{dropped.customer}'s {dropped.pattern.name} for {dropped.wearer}"</h2>
      <p class="muted">"{dropped.customer} canceled this commission."</p>
      <div class="row"><StatusBadge status={:canceled} stage={none}/></div>
    </div>
  </li>
}
