// The collections that someone belongs to.
import icons { Icon }
import ../../src/collections { Standing, Summary }
import ./layout { Shell }
import ./payee { Payee, RefundWarning }
import ./wording

table Shelf | title: Str {
  waiting   | "Waiting for you"
  running   | "Under way"
  finished  | "Finished"
}

table shelf_for(standing: Standing) -> Shelf {
  :needs_limit or :owes(_) or :settles(_)        => :waiting
  :awaits_choice or :holds_off or :awaits_others => :running
  :complete                                      => :finished
}

view HomeScreen() at "/" in Shell {
  live summaries = await Server.collections.mine()

  <title>"Your collections · Chip In"</title>
  <header>
    <h1>"Your collections"</h1>
    <a class="button primary" href="/new"><Icon name={icons.plus}/>"Start a collection"</a>
  </header>
  if @summaries.is_empty() {
    <div class="card stack centered">
      <span class="emblem large" aria-hidden="true">"🎁"</span>
      <h2>"Who deserves something nice?"</h2>
      <p class="muted">
        "Start a collection for a colleague, or open the link that an organizer sent you."
      </p>
    </div>
  }
  for shelf in Shelf.all {
    shelved = @summaries.filter(summary => shelf_for(summary.standing) == shelf)
    if shelved.is_empty() { continue }
    <section class="stack shelf shelf-{shelf.name}">
      <h2>{shelf.title}</h2>
      <ul class="tiles">
        for summary in shelved { <CollectionTile summary={summary}/> }
      </ul>
    </section>
  }
}

view CollectionTile(summary: Summary) {
  live payee = Payee {
    name: summary.organizer,
    is_you: summary.is_organizer,
    is_on_hold: summary.is_on_hold,
  }

  <li>
    <a class="card tile" href="/collections/{summary.id}">
      <span class="emblem" aria-hidden="true">{summary.details.occasion.emoji}</span>
      <div>
        <h3>"A gift for {summary.details.recipient}"</h3>
        <small class="muted">{wording.occasion(summary.details)}</small>
        <small class="muted">"Organized by {summary.organizer}"</small>
        match summary.standing {
          :needs_limit => <span class="badge primary">"Name your limit"</span>
          :owes(share) => <span class="badge primary">
            "Your share is {wording.amount(share, summary.currency)}"
          </span>
          :settles(difference) => {
            <span class="badge primary">
              {wording.settling(difference, summary.currency, @payee)}
            </span>
            <RefundWarning payee={@payee} difference={difference}/>
          }
          :holds_off => <span class="badge">"On hold"</span>
          :awaits_choice => <span class="badge">"Choosing a gift"</span>
          :awaits_others => <span class="badge">"Others are paying"</span>
          :complete => <span class="badge success">"Everyone has paid"</span>
        }
        if summary.is_on_hold {
          <small class="warning">{wording.hold_off(summary.organizer)}</small>
        }
        if summary.has_notice { <small class="muted">{wording.change_notice}</small> }
      </div>
    </a>
  </li>
}
