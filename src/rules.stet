// What each rule in `State.rules` means. Each function says whether a change follows its rule, and
// `actor` is the user who made the change. A row is none before it's added and after it's removed.
import server/members { Members }
import ./ledger
import ./state { Idea, Seat, State }

pub fn only_organizer_edits(before: State, after: State, actor: Str) -> Bool {
  after.collections.all_changes(before.collections, (_, was, now) => {
    (was is none or was?.organizer_id == actor) and (now is none or now?.organizer_id == actor)
  })
}

pub fn currency_is_fixed(before: State, after: State) -> Bool {
  after.collections.all_changes(before.collections, (_, was, now) => {
    was is none or now is none or was?.currency == now?.currency
  })
}

// Some were saved before there was a quota, and those can still be changed.
pub fn new_collections_are_within_quota(before: State, after: State) -> Bool {
  after.collections.all_new_values(
    before.collections,
    collection => collection.organizer_id,
    user_id => after.collections.count_by(it => it.organizer, user_id) <= 50,
  )
}

pub fn contributors_are_own(before: State, after: State, actor: Str) -> Bool {
  after.contributors.all_changes(before.contributors, ((id, user_id), _, now) => {
    user_id == actor or (now is none and before.collections.get(id)?.organizer_id == actor)
  })
}

// A limit is only erased as its owner leaves or is removed.
pub fn limits_are_own(before: State, after: State, actor: Str) -> Bool {
  after.limits.all_changes(before.limits, (seat, _, now) => match now {
    some(limit) => seat.1 == actor and limit.owner == actor
    none => not after.contributors.has(seat)
  })
}

pub fn choices_are_affordable(before: State, after: State) -> Bool {
  after.collections.all_changes(before.collections, (id, was, now) => {
    choice = now?.choice else return true
    was?.choice == choice or ledger.can_afford(after.limits, id, choice.idea.price)
  })
}

pub fn choices_have_payers(before: State, after: State, accounts: Members) -> Bool {
  after.collections.all_changes(before.collections, (id, was, now) => {
    if now?.choice is none or now?.choice == was?.choice { return true }
    ledger.seats_with_limits(after.limits, id).all(seat => accounts.get(seat.1)?.disabled != true)
  })
}

pub fn shares_are_fixed(before: State, after: State) -> Bool {
  same_choice = after.collections.all_changes(before.collections, (_, was, now) => {
    (some(earlier), some(later)) = (was?.choice, now?.choice) else return true
    later.idea == Idea { ..earlier.idea, price: later.idea.price }
  })

  same_choice
    and after.limits.all_changes(
      before.limits,
      (seat, _, _) => after.collections.get(seat.0)?.choice is none,
    )
}

// It has changed from the first time that a choice is repriced or undone, and not before.
pub fn changes_are_remembered(before: State, after: State) -> Bool {
  after.collections.all_changes(before.collections, (_, was, now) => {
    later = now else return true
    earlier = was else return not later.has_changed()
    later.has_changed()
      == (earlier.has_changed() or (earlier.choice is not none and later.choice != earlier.choice))
  })
}

// The marks also go with the choice that they were for.
pub fn marks_are_own(before: State, after: State, actor: Str) -> Bool {
  after.payments.all_changes(before.payments, (seat, _, now) => {
    if seat.1 == actor { return true }
    collection = after.collections.get(seat.0) else return now is none
    now is none and collection.choice != before.collections.get(seat.0)?.choice
  })
}

// The other rules keep a marked share as it is, so a record only changes with one of these rows.
pub fn records_are_own(before: State, after: State, actor: Str, accounts: Members) -> Bool {
  after.payments.all_changes(before.payments, (seat, _, _) => {
    seat.1 == actor or record_is_respected(before, after, seat, accounts)
  })
    and after.paid_earlier.all_changes(before.paid_earlier, (seat, _, _) => {
      seat.1 == actor or record_is_respected(before, after, seat, accounts)
    })
}

// `deletions_are_paid_up` says when a collection with a chosen gift may go.
fn record_is_respected(before: State, after: State, seat: Seat, accounts: Members) -> Bool {
  was_chosen = before.collections.get(seat.0)?.choice is not none
  may_go = if after.collections.has(seat.0) {
    not was_chosen and not after.contributors.has(seat) and accounts.get(seat.1)?.disabled == true
  } else {
    was_chosen
  }

  may_go or ledger.has_same_record(before, after, seat)
}

pub fn deletions_are_paid_up(before: State, after: State) -> Bool {
  after.collections.all_changes(before.collections, (id, was, now) => {
    if now is not none or was?.choice is none { return true }
    before.limits.all().under(id).keys().all(seat => before.payments.has(seat))
  })
}

// Nothing can erase or backdate the time of the last one, so a change of gift doesn't free another.
pub fn reminders_are_a_day_apart(before: State, after: State, time: Moment) -> Bool {
  after.collections.all_changes(before.collections, (_, was, now) => {
    if now is none or now?.reminded_at == was?.reminded_at { return true }
    now?.reminded_at == time
      and (if was?.reminded_at is some(last) { time - last >= 24h } else { true })
  })
}

pub fn edits_are_revised(before: State, after: State) -> Bool {
  in_collections = after.collections.all_changes(before.collections, (id, was, now) => {
    (some(earlier), some(later)) = (was, now) else return true
    (later.details == earlier.details or later.details_revision != earlier.details_revision)
      and later.gifts.all(gift => {
        earlier.gifts.all(it => it.id != gift.id or it.idea == gift.idea)
          or after.gift_revision(id, gift.id) != before.gift_revision(id, gift.id)
      })
  })

  in_collections and after.contributors.all_changes(before.contributors, (_, was, now) => {
    (some(earlier), some(later)) = (was, now) else return true
    later.message == earlier.message or later.message_revision != earlier.message_revision
  })
}

pub fn marks_have_shares(before: State, after: State) -> Bool {
  State { collections, limits, payments, .. } = after
  is_for_a_share = payments.all_changes(before.payments, (seat, _, now) => {
    now is none or (limits.has(seat) and collections.get(seat.0)?.choice is not none)
  })

  is_for_a_share and collections.all_changes(before.collections, (id, was, now) => {
    was?.choice is none or now?.choice == was?.choice or payments.count_under(id) == 0
  })
}

pub fn contributors_have_collections(before: State, after: State) -> Bool {
  State { collections, contributors, .. } = after
  contributors.all_changes(
    before.contributors,
    (seat, _, now) => now is none or collections.has(seat.0),
  )
    and collections.all_changes(
      before.collections,
      (id, _, now) => now is not none or contributors.count_under(id) == 0,
    )
}

pub fn limits_have_contributors(before: State, after: State) -> Bool {
  State { contributors, limits, .. } = after
  limits.all_changes(before.limits, (seat, _, now) => now is none or contributors.has(seat))
    and contributors.all_changes(
      before.contributors,
      (seat, _, now) => now is not none or not limits.has(seat),
    )
}

// So everyone with a record has a share of whatever is chosen next.
pub fn records_have_limits(before: State, after: State) -> Bool {
  State { limits, paid_earlier, .. } = after
  paid_earlier.all_changes(before.paid_earlier, (seat, _, now) => now is none or limits.has(seat))
    and limits.all_changes(
      before.limits,
      (seat, _, now) => now is not none or not paid_earlier.has(seat),
    )
}
