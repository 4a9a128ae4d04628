// The gift that has been chosen, how many have paid, and the organizer's changes to it.
import calls { Seen }
import icons { Icon }
import widgets/dialog
import ../../share/money { Price }
import ../../src/choosing
import ../../src/collections { Choice, Overview }
import ../../src/payments { Progress }
import ./gift_list { GiftName }
import ./layout { Field }
import ./wording

pub view ChosenGift(overview: Overview, choice: Choice, progress: Progress) {
  // This is here, and not in the dialog, so that it notices a change from before that was opened.
  live decision = calls.deciding_on(choice.id)
  var is_changing_price = false

  action undo(choice_id: Text) {
    skip if running

    detail = "Everyone's share will be withdrawn, and they can change their limits again. Every mark is cleared, but what they've paid so far counts toward the next choice."
    if await dialog.confirm("Undo this choice?", detail: detail, accept: "Undo it") {
      await Server.choosing.undo(overview.id, choice_id, follows: overview.last_decision)
    }
  }

  <section class="card stack chosen">
    <p class="eyebrow">
      <Icon name={icons.party_popper}/>"{overview.details.recipient} is getting"
    </p>
    <div class="row">
      <h2><GiftName idea={choice.idea}/></h2>
      <span class="price end">{wording.amount(choice.idea.price, overview.currency)}</span>
    </div>
    <progress
      aria-label="People who have paid"
      value={progress.paid_count}
      max={progress.share_count}
    ></progress>
    <div class="row">
      if progress.paid_count == progress.share_count {
        <span class="status success">"Everyone has paid"</span>
      } else {
        <span class="muted">"{progress.paid_count} of {progress.share_count} paid"</span>
      }
      <div class="row end">
        if overview.allowed.has(:change_price) {
          <button class="ghost small" on.click={@is_changing_price = true}>"Change price"</button>
        }
        if overview.allowed.has(:undo_choice) {
          <button class="ghost small" on.click={undo(choice.id)}>"Undo this choice"</button>
        }
      </div>
    </div>
    if @is_changing_price {
      <PriceDialog
        overview={overview}
        price={choice.idea.price}
        choice_id={@decision.seen}
        on.close={@is_changing_price = false}
      />
    }
  </section>
}

view PriceDialog(overview: Overview, price: Price, choice_id: Seen<Text>, on.close) {
  <dialog.Dialog aria-label="Change the price" on.close={on.close()}>
    <form
      on.submit={
        await Server.choosing.change_price(
          overview.id,
          choice_id,
          form,
          follows: overview.last_decision,
        )
        on.close()
      }
    >
      <h2>"Change the price"</h2>
      <p>
        "It's {wording.amount(price, overview.currency)} now. A new price clears every mark, and anyone who has paid is shown the difference. The others get an email."
      </p>
      <Field
        label="New price ({overview.currency.symbol})"
        name="price"
        inputmode="decimal"
        required
        autocomplete="off"
      />
      <footer>
        <button type="button" on.click={on.close()}>"Cancel"</button>
        <button class="primary">"Save price"</button>
      </footer>
    </form>
  </dialog.Dialog>
}
