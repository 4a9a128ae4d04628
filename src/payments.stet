// Each person's share of the chosen gift, and whether they've paid it. No money moves here.
import calls { Seen }
import server/backend { Tx, User }
import server/private_rows { Private }
import ../share/money { Money, Paid }
import ./access { Viewer }
import ./amounts
import ./choosing
import ./decisions
import ./ledger
import ./state { Seat, State }

// What it takes to get from what someone has paid so far to their share.
pub type Difference = to_pay(Money) | to_get_back(Money) | even

// `is_paid` means that it's marked. It has a difference only while its owner has a record and no
// mark.
pub data Share {
  choice_id: Text,
  amount: Money,
  is_paid: Bool,
  difference: Difference?,
  has_notice: Bool,
}

// What they're asked for, less what they're to get back, in cents.
pub spec fn Difference.net(self) -> Int {
  match self {
    :to_pay(more) => more.units
    :to_get_back(refund) => -refund.units
    :even => 0
  }
}

pub spec fn Difference.points_the_right_way(self) -> Bool {
  self is :even or (self is :to_pay(amount) | :to_get_back(amount) and amount > 0)
}

spec fn Share.net(self) -> Int {
  if @difference is some(rest) { rest.net() } else if @is_paid { 0 } else { @amount.units }
}

// This counts people and not money, since a sum would jump by each person's share as they paid.
// `paid_so_far` is the viewer's record, and `paid_count` is the number of marks.
pub data Progress {
  own_share: Share?,
  paid_so_far: Money?,
  may_correct: Bool,
  paid_count: Int,
  share_count: Int,
}

export query progress(user: User, db: State, id: Text) -> Progress {
  // Everyone in the collection is told their own part of the chosen gift's price.
  claim succeeds == access.belongs(db, user, id)
  claim if succeeds {
    result.own_share?.amount.units == amounts.share_of_choice(db, (id, user.id))
  }

  claim if succeeds and result.own_share is some(share) {
    share.is_paid == (db.payments.row((id, user.id)) is not none)
      and share.has_notice == amounts.needs_notice(db, (id, user.id))
  }

  claim if succeeds {
    result.paid_so_far?.units == amounts.paid_so_far(db, (id, user.id))
  }

  // What they've paid so far, and what's left to settle, come to exactly their share.
  claim if succeeds and result.own_share is some(share) {
    (result.paid_so_far?.units else 0) + share.net() == share.amount.units
      and (share.difference is not none) == (result.paid_so_far is not none and not share.is_paid)
      and (if share.difference is some(rest) { rest.points_the_right_way() })
  }

  progress_for(db, access.viewer(db, user, id, :see))
}

pub fn progress_for(db: State, viewer: Viewer) -> Progress {
  paid_so_far = ledger.paid_so_far(db, viewer)
  Progress {
    own_share: own_share(db, viewer, paid_so_far),
    paid_so_far,
    may_correct: may_have_paid(db, viewer),
    paid_count: db.payments.count_under(viewer.collection_id),
    share_count: db.limits.count_under(viewer.collection_id),
  }
}

fn own_share(db: State, viewer: Viewer, paid_so_far: Money?) -> Share? {
  // Nobody is asked for anything unless they've named a limit, or for more than they named.
  claim if result is some(share) {
    ledger.own_limit(db, viewer) is some(limit) and 0 <= share.amount <= limit
  }

  choice = try viewer.collection.choice
  amount = try ledger.share_of_choice(db, viewer)
  is_paid = db.payments.has(viewer.seat())
  difference = if is_paid { none } else { paid_so_far.map(paid => difference_from(paid, amount)) }
  Share { choice_id: choice.id, amount, is_paid, difference, has_notice: has_notice(db, viewer) }
}

// The app can't tell whether money moved for an earlier share, so this goes by marks and not
// amounts.
pub fn has_notice(db: State, viewer: Viewer) -> Bool {
  viewer.collection.choice is not none
    and viewer.collection.has_changed()
    and db.limits.has(viewer.seat())
    and not db.payments.has(viewer.seat())
}

fn difference_from(paid: Money, share: Money) -> Difference {
  if paid < share { return :to_pay(share - paid) }
  if paid > share { :to_get_back(paid - share) } else { :even }
}

// A share of zero is marked like any other. Doing that automatically would show whose it was.
export mutation set_paid(
  user: User,
  edit db: State,
  edit tx: Tx,
  id: Text,
  choice_id: Seen<Text>,
  is_paid: Bool,
  follows: Text? = none,
) {
  // A share is marked just as its owner asked, and only for the choice that they meant.
  claim if succeeds { (db.payments.row((id, user.id)) is not none) == is_paid }
  claim if succeeds { db.collections.row(id)?.choice?.id == choice_id.value }

  // A mark makes the share their record. Their saved record is kept, for unmarking to put back.
  claim if succeeds and is_paid and amounts.share_of_choice(db, (id, user.id)) is some(share) {
    amounts.paid_so_far(db, (id, user.id)) == share
  }

  claim identical(db.paid_earlier, old db.paid_earlier)

  viewer = access.viewer(db, user, id, :pay)
  _ = choosing.current_choice(viewer.collection, choice_id.value)
  if not db.limits.has(viewer.seat()) { fail calls.invalid("You don't have a share in this gift.") }
  decisions.record(edit db, edit tx, viewer, follows)
  if is_paid { db.payments.put(viewer.seat(), tx.now) } else { db.payments.remove(viewer.seat()) }
}

// Money can only have moved once there has been a share to pay.
fn may_have_paid(db: State, viewer: Viewer) -> Bool {
  db.limits.has(viewer.seat())
    and (viewer.collection.choice is not none or viewer.collection.had_earlier_choice)
}

// "Correct what I've paid". The amount is true or not whatever is chosen, so this names no choice.
export mutation correct_record(
  user: User,
  edit db: State,
  edit tx: Tx,
  id: Text,
  paid: Paid,
  follows: Text? = none,
) {
  spec has_had_choice = (old db.collections).row(id) is some(saved)
    and (saved.choice is not none or saved.had_earlier_choice)
  spec has_limit = (old db.limits).row((id, user.id)) is not none
  spec is_current = decisions.is_up_to_date(old db, user, id, follows)

  // Once there has been a choice, anyone with a limit and an up-to-date page can do this. The
  // amount is then their record, and they have no mark.
  claim succeeds
    == (access.belongs(old db, user, id) and has_had_choice and has_limit and is_current)
  claim if fails { identical(db, old db) }
  claim if succeeds {
    amounts.paid_so_far(db, (id, user.id)) == paid.units and db.payments.row((id, user.id)) is none
  }

  // It changes nobody's limit or share, and no other mark or record.
  claim identical(db.limits, old db.limits)
  claim every seat: Seat {
    amounts.share_of_choice(db, seat) == amounts.share_of_choice(old db, seat)
  }

  claim every seat: Seat {
    if seat != (id, user.id) {
      db.payments.row(seat) == (old db.payments).row(seat)
        and amounts.paid_so_far(db, seat) == amounts.paid_so_far(old db, seat)
    }
  }

  viewer = access.viewer(db, user, id, :pay)
  if not may_have_paid(db, viewer) {
    fail calls.invalid("You haven't had a share to pay here, so there's nothing to correct.")
  }

  decisions.record(edit db, edit tx, viewer, follows)
  db.payments.remove(viewer.seat())
  db.paid_earlier.put(viewer.seat(), Private<Money>(user.id, paid))
}

// "I have it all back". That's true or not whatever is chosen, so this names no choice.
export mutation erase_record(
  user: User,
  edit db: State,
  edit tx: Tx,
  id: Text,
  follows: Text? = none,
) {
  spec is_current = decisions.is_up_to_date(old db, user, id, follows)

  // Anyone whose page is up to date can do this at any time, and has no record or mark afterwards.
  claim succeeds == (access.belongs(old db, user, id) and is_current)
  claim if succeeds {
    amounts.paid_so_far(db, (id, user.id)) is none and db.payments.row((id, user.id)) is none
  }

  viewer = access.viewer(db, user, id, :pay)
  decisions.record(edit db, edit tx, viewer, follows)
  db.payments.remove(viewer.seat())
  db.paid_earlier.remove(viewer.seat())
}
