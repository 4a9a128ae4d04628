// The collections that someone belongs to.
import icons { Icon }
import ../../src/collections { Summary }
import ./layout { Shell }
import ./wording

view HomeScreen() at "/" in Shell {
  live summaries = await Server.collections.mine()

  <title>"Your collections · Chip In"</title>
  <header>
    <h1>"Your collections"</h1>
    <a class="button primary" href="/new"><Icon name={icons.plus}/>"Start a collection"</a>
  </header>
  if @summaries.is_empty() {
    <div class="card stack centered">
      <span class="emblem large" aria-hidden="true">"🎁"</span>
      <h2>"Who deserves something nice?"</h2>
      <p class="muted">
        "Start a collection for a colleague, or open the link that an organizer sent you."
      </p>
    </div>
  }
  <ul class="tiles">
    for summary in @summaries { <CollectionTile summary={summary}/> }
  </ul>
}

view CollectionTile(summary: Summary) {
  <li>
    <a class="card tile" href="/collections/{summary.id}">
      <span class="emblem" aria-hidden="true">{summary.details.occasion.emoji}</span>
      <div>
        <h3>"A gift for {summary.details.recipient}"</h3>
        <small class="muted">{wording.occasion(summary.details)}</small>
        <small class="muted">"Organized by {summary.organizer}"</small>
      </div>
    </a>
  </li>
}
