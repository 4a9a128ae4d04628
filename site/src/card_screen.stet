// The card, to sign and to print. It says nothing about money.
import browser
import editing { Draft }
import icons { Icon }
import ../../src/card
import ../../src/collections
import ../../src/revisions { Revised }
import ./layout { Shell }

view CardScreen(id: Text) at "/collections/{id}/card" in Shell {
  live overview = await Server.collections.overview(id)
  live opened = await Server.card.open(id)
  live details = @overview.details
  var draft = Draft.of(Revised { value: @opened.own_message, revision: @opened.own_revision })

  <title>"A card for {@details.recipient} · Chip In"</title>
  <div class="row screen-only">
    <a class="button ghost" href="/collections/{id}">
      <Icon name={icons.arrow_left}/>"Back to the gift"
    </a>
    <button class="end" on.click={window.print()}><Icon name={icons.printer}/>"Print"</button>
  </div>
  <article class="greeting">
    <span class="emblem large" aria-hidden="true">{@details.occasion.emoji}</span>
    <h1>"{@details.occasion.greeting}, {@details.recipient}!"</h1>
    if @opened.signatures.is_empty() { <p class="muted">"Nobody has signed yet. Be the first!"</p> }
    <ul>
      for signature in @opened.signatures {
        <li class="card"><p>{signature.message}</p><b>{signature.name}</b></li>
      }
    </ul>
  </article>
  <form
    class="sheet screen-only"
    edits={edit @draft}
    key={id}
    on.submit={await Server.card.sign(id, form)}
  >
    <div><label>"Your message" <textarea value={edit @draft.value}></textarea></label></div>
    <button class="primary">
      if @opened.own_message.is_blank() { "Sign the card" } else { "Save your message" }
    </button>
  </form>
}
