// The pattern book.
import icons { Icon }
import widgets/menus
import ../../share/colorway { Colorway }
import ../../share/pattern { Pattern }
import ../../src/account
import ../../src/patterns
import ./colorway_picker { ColorwayPicker }
import ./layout { Shell }
import ./yoke { YokeRing }

view PatternsScreen(edit colors: Colorway = :ash) at "/patterns" in Shell {
  live book = await Server.patterns.on_offer()
  live is_staff = await Server.account.is_staff()

  <title>"Patterns"</title>
  <main class="flow">
    <header>
      <hgroup>
        <h1>"The pattern book"</h1>
        <p>"The narrower a pattern's repeat, the smaller the steps between its sizes."</p>
      </hgroup>
      if @is_staff {
        <a class="button primary" href="/patterns/new">"Draw a pattern"</a>
      }
    </header>
    <ColorwayPicker chosen={@colors} on.choose={@colors = value}/>
    <ul class="gallery">
      for pattern in @book {
        <PatternCard pattern={pattern} colorway={@colors} is_staff={@is_staff}/>
      }
    </ul>
    if @is_staff { <Retired/> }
  </main>
}

view PatternCard(pattern: Pattern, colorway: Colorway, is_staff: Bool) {
  <li class="card illustrated">
    <div class="picture">
      <YokeRing
        chart={pattern.chart}
        colorway={colorway}
        repeats={yoke.typical_repeats(pattern.chart)}
      />
    </div>
    <div class="caption">
      <div class="row">
        <h2>{pattern.name}</h2>
        <span class="badge end">"{pattern.chart.repeat}-stitch repeat"</span>
      </div>
      <p class="muted">{pattern.description}</p>
      <div class="row">
        <a class="button" href="/order?pattern={pattern.id}&colors={colorway.name}">
          "Order {pattern.name}"
        </a>
        if is_staff { <PatternMenu pattern={pattern}/> }
      </div>
    </div>
  </li>
}

view PatternMenu(pattern: Pattern) {
  <menus.Menu class="ghost icon end" aria-label="More for {pattern.name}">
    view label() { <Icon name={icons.ellipsis}/> }
    <menus.MenuLink href="/patterns/new?copy_of={pattern.id}">
      "Draw a new one from it"
    </menus.MenuLink>
    <menus.MenuItem on.click={await Server.patterns.set_retired(pattern.id, true)}>
      "Retire it"
    </menus.MenuItem>
  </menus.Menu>
}

view Retired() {
  live retired = Server.patterns.retired()

  if @retired is some(all) and not all.is_empty() {
    <section>
      <h2>"Retired"</h2>
      <ul class="list">
        for pattern in all {
          <li>
            <div>{pattern.name} <small>"{pattern.chart.repeat}-stitch repeat"</small></div>
            <button
              aria-label="Offer {pattern.name} again"
              on.click={await Server.patterns.set_retired(pattern.id, false)}
            >
              "Offer it again"
            </button>
          </li>
        }
      </ul>
    </section>
  }
}
