// What a collection shows once its gift has been chosen.
import calls { Seen }
import icons { Icon }
import widgets/dialog
import ../../share/money { Limit, Money }
import ../../src/choosing
import ../../src/collections { Choice, Overview }
import ../../src/payments { Progress, Share }
import ./gift_list { GiftName }
import ./layout { Field }
import ./paid_so_far { CorrectButton, PaidSoFar }
import ./wording

pub view ChosenGift(overview: Overview, choice: Choice, progress: Progress) {
  live decision = calls.deciding_on(choice.id)
  var is_changing_price = false

  action undo(choice_id: Text) {
    skip if running

    detail = "Everyone's share will be withdrawn, and they can change their limits again. Every mark is cleared, but what they've paid so far counts toward the next choice."
    if await dialog.confirm("Undo this choice?", detail: detail, accept: "Undo it") {
      await Server.choosing.undo(overview.id, choice_id, follows: overview.last_decision)
    }
  }

  <section class="card stack chosen">
    <p class="eyebrow">
      <Icon name={icons.party_popper}/>"{overview.details.recipient} is getting"
    </p>
    <div class="row">
      <h2><GiftName idea={choice.idea}/></h2>
      <span class="price end">{wording.amount(choice.idea.price, overview.currency)}</span>
    </div>
    <progress
      aria-label="People who have paid"
      value={progress.paid_count}
      max={progress.share_count}
    ></progress>
    <div class="row">
      if progress.paid_count == progress.share_count {
        <span class="status success">"Everyone has paid"</span>
      } else {
        <span class="muted">"{progress.paid_count} of {progress.share_count} paid"</span>
      }
      <div class="row end">
        if overview.allowed.has(:change_price) {
          <button class="ghost small" on.click={@is_changing_price = true}>"Change price"</button>
        }
        if overview.allowed.has(:undo_choice) {
          <button class="ghost small" on.click={undo(choice.id)}>"Undo this choice"</button>
        }
      </div>
    </div>
    if @is_changing_price {
      <dialog.Dialog aria-label="Change the price" on.close={@is_changing_price = false}>
        <form
          on.submit={
            await Server.choosing.change_price(
              overview.id,
              @decision.seen,
              form,
              follows: overview.last_decision,
            )
            @is_changing_price = false
          }
        >
          <h2>"Change the price"</h2>
          <p>
            "It's {wording.amount(choice.idea.price, overview.currency)} now. A new price clears every mark, and anyone who has paid is shown the difference. The others get an email."
          </p>
          <Field
            label="New price ({overview.currency.symbol})"
            name="price"
            inputmode="decimal"
            required
            autocomplete="off"
          />
          <footer>
            <button type="button" on.click={@is_changing_price = false}>"Cancel"</button>
            <button class="primary">"Save price"</button>
          </footer>
        </form>
      </dialog.Dialog>
    }
  </section>
}

pub view SharePanel(
  overview: Overview,
  share: Share,
  choice_id: Seen<Text>,
  limit: Limit,
  paid_so_far: Money?,
  is_organizer: Bool,
  is_on_hold: Bool,
  on.correct,
) {
  live done = if share.amount == 0 { "done" } else { "paid" }

  <section class="card stack private">
    <p class="eyebrow"><Icon name={icons.lock}/>"Your share, shown only to you"</p>
    <p class="amount">{wording.amount(share.amount, overview.currency)}</p>
    <p>
      if share.amount == 0 {
        "You have nothing to pay. Once you mark it as done, you look like anyone else who has paid."
      } else if share.amount == limit {
        "That's the limit that you named."
      } else {
        "That's {wording.amount(limit - share.amount, overview.currency)} under your limit."
      }
    </p>
    if share.has_notice { <p class="alert warning">{wording.change_notice}</p> }
    if paid_so_far is some(paid) { <PaidSoFar overview={overview} paid={paid}/> }
    if share.is_paid {
      <div class="row">
        <span class="badge success"><Icon name={icons.check}/>"Marked as {@done}. Thank you!"</span>
        <button
          class="link"
          on.click={
            await Server.payments.set_paid(
              overview.id,
              choice_id,
              false,
              follows: overview.last_decision,
            )
          }
        >
          "Unmark"
        </button>
      </div>
    } else {
      <Instructions
        overview={overview}
        share={share}
        is_organizer={is_organizer}
        is_on_hold={is_on_hold}
      />
      <p>
        <button
          class="primary"
          on.click={
            await Server.payments.set_paid(
              overview.id,
              choice_id,
              true,
              follows: overview.last_decision,
            )
          }
        >
          if share.difference is none { "Mark as {@done}" } else { "Mark as settled" }
        </button>
      </p>
    }
    <CorrectButton on.click={on.correct()}/>
  </section>
}

// What to do about an unmarked share. Nothing else in a collection says whom to pay, or how.
view Instructions(overview: Overview, share: Share, is_organizer: Bool, is_on_hold: Bool) {
  live payee = if is_organizer { none } else { some(overview.organizer) }
  live has_to_pay = if share.difference is some(rest) {
    rest is :to_pay(_)
  } else {
    share.amount > 0
  }

  if @has_to_pay and is_on_hold { return }
  if share.difference is some(rest) {
    <h2>{wording.settling(rest, overview.currency, @payee)}</h2>
    <p>
      if rest is :even {
        "Everyone marks again after a change."
      } else {
        "Then mark your share again."
      }
    </p>
    if rest is :to_get_back(_) and @payee is some(name) {
      <small class="muted">{wording.refund_warning(name)}</small>
    }
  } else if @has_to_pay and @payee is some(name) {
    <h2>"Pay {name}"</h2>
  }
  if @has_to_pay and not overview.details.how_to_pay.is_blank() {
    <div class="note">
      <b>"How to pay"</b><p>{overview.details.how_to_pay}</p>
    </div>
  }
}
