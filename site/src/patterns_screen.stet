// The pattern book.
import ../../src/patterns
import ./layout { Layout }

view PatternsScreen() at "/" in Layout {
  live book = await Server.patterns.on_offer()

  <h1>"Patterns"</h1>
  <button on.click={Server.sign_out("/")}>"Sign out"</button>
  <ul class="list">
    for pattern in @book {
      <li>
        <h2>{pattern.name}</h2>
        <span class="badge">"{pattern.chart.repeat}-stitch repeat"</span>
        <p>{pattern.description}</p>
      </li>
    }
  </ul>
}
