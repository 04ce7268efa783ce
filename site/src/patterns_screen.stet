// The pattern book.
import ../../src/patterns
import ./layout { Shell }

view PatternsScreen() at "/" in Shell {
  live book = await Server.patterns.on_offer()

  <main class="flow">
    <h1>"Patterns"</h1>
    <ul class="list">
      for pattern in @book {
        <li>
          <h2>{pattern.name}</h2>
          <span class="badge">"{pattern.chart.repeat}-stitch repeat"</span>
          <p>{pattern.description}</p>
        </li>
      }
    </ul>
  </main>
}
