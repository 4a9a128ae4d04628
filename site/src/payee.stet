// The organizer, as the one who takes the money and gives it back.
import ../../src/payments { Difference }

// `is_on_hold` means that their account is disabled.
pub data Payee { name: Text, is_you: Bool, is_on_hold: Bool }

// This shows only if the reader would have to ask someone else for money back.
pub view RefundWarning(payee: Payee, difference: Difference) {
  if difference is :to_get_back(refund) and refund > 0 and not payee.is_you {
    <small class="muted">"Asking {payee.name} for a refund shows them its amount."</small>
  }
}
