// The gift ideas, with which of them the group can afford.
import calls
import icons { Icon }
import widgets/dialog
import widgets/menus
import ../../src/choosing
import ../../src/collections { Overview }
import ../../src/gifts { Idea, ListedGift }
import ./gift_forms { GiftEditor, NewGiftForm }
import ./wording

pub view GiftList(overview: Overview, listed_gifts: List<ListedGift>, waiting_for: Int) {
  live affordable = listed_gifts.count(listed => listed.quote is :affordable(_))

  <section class="stack">
    <hgroup>
      <h2>"Gift ideas"</h2>
      if not listed_gifts.is_empty() {
        <p>"The group can afford {@affordable} of {listed_gifts.size} so far."</p>
      }
    </hgroup>
    if not listed_gifts.is_empty() {
      <ul class="gifts">
        for listed in listed_gifts key listed.gift.id {
          <GiftRow overview={overview} listed={listed} waiting_for={waiting_for}/>
        }
      </ul>
      <small class="muted">
        "You pay the low figure, give or take a cent, unless others stop at their limits. You never pay more than your own limit."
      </small>
    } else if overview.allowed.has(:edit_gifts) {
      <p class="muted">"Add a few at different prices, and see which the group can reach."</p>
    } else {
      <p class="empty">"{overview.organizer} hasn't added any yet."</p>
    }
    if overview.allowed.has(:edit_gifts) { <NewGiftForm overview={overview}/> }
  </section>
}

view GiftRow(overview: Overview, listed: ListedGift, waiting_for: Int) {
  live idea = listed.gift.idea
  live decision = calls.deciding_on(listed.gift)
  var is_editing = false

  // An action keeps the parameters that it began with, but sees a var as it is now.
  var now_waiting_for = waiting_for

  task count_waiting {
    restart on waiting_for

    @now_waiting_for = waiting_for
  }

  action choose() {
    skip if running

    question = "Choose “{@idea.name}” for {wording.amount(@idea.price, overview.currency)}?"

    // People can join or answer while the question is open, and then it's asked again.
    loop {
      counted = @now_waiting_for
      detail = what_choosing_does(counted)
      if not await dialog.confirm(question, detail: detail, accept: "Choose it") { return }
      if @now_waiting_for == counted { break }
    }

    await Server.choosing.choose(overview.id, @decision.seen, follows: overview.last_decision)
  }

  action remove() {
    skip if running

    if await dialog.confirm("Remove “{@idea.name}”?", accept: "Remove it", is_destructive: true) {
      await Server.gifts.remove(overview.id, @decision.seen)
    }
  }

  <li class="card gift" class.out-of-reach={listed.quote is :out_of_reach}>
    <div class="about">
      <h3><GiftName idea={@idea}/></h3>
      <p class="row">
        <span class="price">{wording.amount(@idea.price, overview.currency)}</span>
        if listed.quote is :out_of_reach {
          <span class="status">"Out of reach"</span>
        } else {
          <span class="status success">"Affordable"</span>
        }
      </p>
    </div>
    if listed.quote is :affordable(some(range)) {
      <p class="own-share">
        <small class="muted">"You'd pay "</small>
        <strong>{wording.range(range.low, range.high, overview.currency)}</strong>
      </p>
    }
    <div class="row buttons">
      <HeartButton collection_id={overview.id} listed={listed}/>
      if overview.allowed.has(:choose) {
        <button
          aria-label="Choose {@idea.name}"
          disabled={listed.quote is :out_of_reach}
          on.click={choose()}
        >
          "Choose"
        </button>
      }
      if overview.allowed.has(:edit_gifts) {
        <menus.Menu class="ghost icon" aria-label="More for {@idea.name}">
          view label() { <Icon name={icons.ellipsis}/> }
          <menus.MenuItem on.click={@is_editing = true}>"Edit"</menus.MenuItem>
          <menus.MenuItem on.click={remove()}>"Remove"</menus.MenuItem>
        </menus.Menu>
      }
    </div>
    if @is_editing {
      <GiftEditor
        overview={overview}
        gift={listed.gift}
        revision={listed.revision}
        on.close={@is_editing = false}
      />
    }
  </li>
}

view HeartButton(collection_id: Str, listed: ListedGift) {
  <button
    class="ghost heart"
    aria-label="{listed.gift.idea.name} is my favorite"
    aria-pressed={listed.is_favorite}
    title="The favorite of {listed.hearts.with_noun("person", "people")}"
    on.click={
      await Server.gifts.set_favorite(
        collection_id,
        if listed.is_favorite { none } else { listed.gift.id },
      )
    }
  >
    <Icon name={icons.heart}/>
    "{listed.hearts}"
  </button>
}

table what_choosing_does(waiting_for: Int) -> Text {
  0    => "This locks the limits, and asks everyone for their share."
  1    => "This locks the limits. One person hasn't answered, and won't be asked to pay."
  else => "This locks the limits. {waiting_for} people haven't answered, and won't be asked to pay."
}

// The name leads to the shop, if the organizer gave a link.
pub view GiftName(idea: Idea) {
  if idea.link is some(link) and safe_href(link) is some(address) {
    <a href={address} target="_blank" rel="noopener noreferrer">{idea.name}</a>
  } else {
    {idea.name}
  }
}
