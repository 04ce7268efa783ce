// The pattern book.
import ../../share/colorway { Colorway }
import ../../share/pattern { Pattern }
import ../../src/patterns
import ./colorway_picker { ColorwayPicker }
import ./layout { Shell }
import ./yoke { YokeRing }

view PatternsScreen(edit colors: Colorway = :ash) at "/patterns" in Shell {
  live book = await Server.patterns.on_offer()

  <title>"Patterns"</title>
  <main class="flow">
    <header>
      <hgroup>
        <h1>"The pattern book"</h1>
        <p>"The narrower a pattern's repeat, the smaller the steps between its sizes."</p>
      </hgroup>
    </header>
    <ColorwayPicker chosen={@colors} on.choose={@colors = value}/>
    <ul class="gallery">
      for pattern in @book { <PatternCard pattern={pattern} colorway={@colors}/> }
    </ul>
  </main>
}

view PatternCard(pattern: Pattern, colorway: Colorway) {
  <li class="card illustrated">
    <div class="picture">
      <YokeRing
        chart={pattern.chart}
        colorway={colorway}
        repeats={yoke.typical_repeats(pattern.chart)}
      />
    </div>
    <div class="caption">
      <div class="row">
        <h2>{pattern.name}</h2>
        <span class="badge end">"{pattern.chart.repeat}-stitch repeat"</span>
      </div>
      <p class="muted">{pattern.description}</p>
      <a class="button" href="/order?pattern={pattern.id}&colors={colorway.name}">
        "Order {pattern.name}"
      </a>
    </div>
  </li>
}
