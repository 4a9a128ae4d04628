// What someone has handed over, which only they see.
import icons { Icon }
import widgets/dialog
import ../../share/money { Money }
import ../../src/collections { Overview }
import ../../src/payments
import ./layout { Field }
import ./payee { Payee, RefundWarning }
import ./wording

// While no gift is chosen.
pub view RecordPanel(overview: Overview, paid_so_far: Money?, payee: Payee, on.correct) {
  <section class="card stack private">
    <p class="eyebrow"><Icon name={icons.lock}/>"Paid so far, shown only to you"</p>
    if paid_so_far is some(paid) {
      <PaidSoFar overview={overview} paid={paid}/>
      <p>"That counts toward the next gift that's chosen."</p>
      <RefundWarning payee={payee} difference={:to_get_back(paid)}/>
    } else {
      <p>"You haven't recorded anything. If you paid for an earlier choice, say how much."</p>
    }
    <CorrectButton on.click={on.correct()}/>
  </section>
}

pub view PaidSoFar(overview: Overview, paid: Money) {
  action erase() {
    skip if running

    question = "Do you have all {wording.amount(paid, overview.currency)} back?"
    detail = "This erases what you've paid so far, and any mark, as if you had never paid."
    if await dialog.confirm(question, detail: detail, accept: "Erase it", is_destructive: true) {
      await Server.payments.erase_record(overview.id, follows: overview.last_decision)
    }
  }

  <div class="row">
    <p class="paid-so-far">
      "You've paid " <strong>{wording.amount(paid, overview.currency)}</strong> " so far."
    </p>
    <button class="link small end" on.click={erase()}>"I have it all back"</button>
  </div>
}

pub view CorrectButton(on.click) {
  <p><button class="link small" on.click={on.click()}>"Correct what I've paid"</button></p>
}

pub view CorrectionDialog(overview: Overview, on.close) {
  <dialog.Dialog aria-label="Correct what you've paid" on.close={on.close()}>
    <form
      data-never-store=""
      on.submit={
        await Server.payments.correct_record(overview.id, form, follows: overview.last_decision)
        on.close()
      }
    >
      <h2>"What have you paid so far?"</h2>
      <p>
        "Enter all that you've handed over, less anything that you've had back. That replaces your record, and clears your mark. Only you see the amount."
      </p>
      <Field
        label="Paid so far ({overview.currency.symbol})"
        name="paid"
        inputmode="decimal"
        required
        autocomplete="off"
      />
      <footer>
        <button type="button" on.click={on.close()}>"Cancel"</button>
        <button class="primary">"Save amount"</button>
      </footer>
    </form>
  </dialog.Dialog>
}
