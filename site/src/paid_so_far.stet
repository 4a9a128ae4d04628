// What someone has handed over, which only they see.
import icons { Icon }
import widgets/dialog
import ../../share/money { Money }
import ../../src/collections { Overview }
import ../../src/payments
import ./wording

// While no gift is chosen.
pub view RecordPanel(overview: Overview, paid: Money, is_organizer: Bool) {
  <section class="card stack private">
    <p class="eyebrow"><Icon name={icons.lock}/>"Paid so far, shown only to you"</p>
    <PaidSoFar overview={overview} paid={paid}/>
    <p>"That counts toward the next gift that's chosen."</p>
    if paid > 0 and not is_organizer {
      <small class="muted">{wording.refund_warning(overview.organizer)}</small>
    }
  </section>
}

pub view PaidSoFar(overview: Overview, paid: Money) {
  action erase() {
    skip if running

    question = "Do you have all {wording.amount(paid, overview.currency)} back?"
    detail = "This erases what you've paid so far, and any mark, as if you had never paid."
    if await dialog.confirm(question, detail: detail, accept: "Erase it", is_destructive: true) {
      await Server.payments.erase_record(overview.id, follows: overview.last_decision)
    }
  }

  <div class="row">
    <p class="paid-so-far">
      "You've paid " <strong>{wording.amount(paid, overview.currency)}</strong> " so far."
    </p>
    <button class="link small end" on.click={erase()}>"I have it all back"</button>
  </div>
}
