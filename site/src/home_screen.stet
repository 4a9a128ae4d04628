// The collections that someone belongs to.
import ../../src/collections { Summary }
import ./layout { Shell }

view HomeScreen() at "/" in Shell {
  live summaries = await Server.collections.mine()

  <title>"Your collections · Chip In"</title>
  <header><h1>"Your collections"</h1></header>
  <ul class="tiles">
    for summary in @summaries { <CollectionTile summary={summary}/> }
  </ul>
}

view CollectionTile(summary: Summary) {
  <li class="card">
    <h3>"A gift for {summary.details.recipient}"</h3>
    <small class="muted">"Organized by {summary.organizer}"</small>
  </li>
}
