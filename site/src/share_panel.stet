// Your own share of the chosen gift, and what to do about it.
import calls { Seen }
import icons { Icon }
import ../../share/money { Limit }
import ../../src/collections { Overview }
import ../../src/payments { Progress, Share }
import ./paid_so_far { CorrectButton, PaidSoFar }
import ./payee { Payee, RefundWarning }
import ./wording

pub view SharePanel(
  overview: Overview,
  progress: Progress,
  limit: Limit,
  payee: Payee,
  choice_id: Seen<Text>,
  on.correct,
) {
  fn set_paid(is_paid: Bool) {
    await Server.payments.set_paid(overview.id, choice_id, is_paid, follows: overview.last_decision)
  }

  share = progress.own_share else return
  done = if share.amount == 0 { "done" } else { "paid" }

  <section class="card stack private">
    <p class="eyebrow"><Icon name={icons.lock}/>"Your share, shown only to you"</p>
    <p class="amount">{wording.amount(share.amount, overview.currency)}</p>
    <p>
      if share.amount == 0 {
        "You have nothing to pay. Once you mark it as done, you look like anyone else who has paid."
      } else if share.amount == limit {
        "That's the limit that you named."
      } else {
        "That's {wording.amount(limit - share.amount, overview.currency)} under your limit."
      }
    </p>
    if share.has_notice { <p class="alert warning">{wording.change_notice}</p> }
    if progress.paid_so_far is some(paid) { <PaidSoFar overview={overview} paid={paid}/> }
    if share.is_paid {
      <div class="row">
        <span class="badge success"><Icon name={icons.check}/>"Marked as {done}. Thank you!"</span>
        <button class="link" on.click={await set_paid(false)}>"Unmark"</button>
      </div>
    } else {
      <Instructions overview={overview} share={share} payee={payee}/>
      <p>
        <button class="primary" on.click={await set_paid(true)}>
          if share.difference is none { "Mark as {done}" } else { "Mark as settled" }
        </button>
      </p>
    }
    <CorrectButton on.click={on.correct()}/>
  </section>
}

// What to do about an unmarked share. Nothing else in a collection says whom to pay, or how.
view Instructions(overview: Overview, share: Share, payee: Payee) {
  live has_to_pay = if share.difference is some(rest) {
    rest is :to_pay(_)
  } else {
    share.amount > 0
  }

  if @has_to_pay and payee.is_on_hold { return }
  if share.difference is some(rest) {
    <h2>{wording.settling(rest, overview.currency, payee)}</h2>
    <p>
      if rest is :even {
        "Everyone marks again after a change."
      } else {
        "Then mark your share again."
      }
    </p>
    <RefundWarning payee={payee} difference={rest}/>
  } else if @has_to_pay and not payee.is_you {
    <h2>"Pay {payee.name}"</h2>
  }
  if @has_to_pay and not overview.details.how_to_pay.is_blank() {
    <div class="note">
      <b>"How to pay"</b><p>{overview.details.how_to_pay}</p>
    </div>
  }
}
