// What the claims mean by a limit, a total and a share, in cents. These are worked out from the
// saved rows with no help from ledger.stet, so that a slip there can't change its claims too. None
// of this runs.
import server/members { Members }
import server/private_rows
import ../share/money { Price }
import ../share/split { Cents }
import ./state { Limits, Seat, State }

// Everyone who has named a limit in this collection, once each and in order, and nobody else.
pub spec fn answered(limits: Limits, id: Str) -> List<Seat> {
  claim every seat: Seat {
    result.has(seat) == (seat.0 == id and limits.row(seat) is not none)
  }

  claim result.strictly_sorted((a, b) => a < b)

  limits.entries().map(entry => entry.0).filter(seat => seat.0 == id)
}

pub spec fn limit(limits: Limits, seat: Seat) -> Cents {
  stored = limits.row(seat) else return 0
  stored.read(private_rows.read_as(stored.owner))?.units else 0
}

pub spec fn total(limits: Limits, id: Str) -> Int {
  answered(limits, id).sum(seat => Int(limit(limits, seat)))
}

// One person's part of a price. The queries claim that this is the amount that they give.
pub spec fn share(limits: Limits, seat: Seat, price: Price) -> Cents? {
  if answered(limits, seat.0).size > Size.max_items() { return none }  // No list is that long.
  position = try answered(limits, seat.0).find(seat)
  split.shares(price.units, in_order(limits, seat.0))?.get(position)
}

spec fn in_order(limits: Limits, id: Str) -> List<Cents> {
  answered(limits, id).map(seat => limit(limits, seat))
}

// An even part of a price, rounded down, or their limit if that's less.
pub spec fn least_share(limits: Limits, seat: Seat, price: Price) -> Int {
  group = answered(limits, seat.0)
  if group.is_empty() { 0 } else { min(price.units / group.size, limit(limits, seat)) }
}

pub spec fn most_share(limits: Limits, seat: Seat, price: Price) -> Int {
  min(limit(limits, seat), price.units)
}

// Their part of the gift that has been chosen, if one has.
pub spec fn share_of_choice(db: State, seat: Seat) -> Cents? {
  choice = try db.collections.row(seat.0)?.choice
  share(db.limits, seat, choice.idea.price)
}

pub spec fn marked_share(db: State, seat: Seat) -> Cents? {
  if db.payments.row(seat) is none { none } else { share_of_choice(db, seat) }
}

// Their record: the share that they've marked, or else the amount that's saved for them.
pub spec fn paid_so_far(db: State, seat: Seat) -> Int? {
  if marked_share(db, seat) is some(marked) { return Int(marked) }
  saved_record(db, seat)
}

// What a correction or a cleared mark left as their record. A new mark hides it.
pub spec fn saved_record(db: State, seat: Seat) -> Int? {
  stored = try db.paid_earlier.row(seat)
  stored.read(private_rows.read_as(stored.owner))?.units
}

// Whether they have a share that's unmarked, and there has been a new price or an earlier choice.
pub spec fn needs_notice(db: State, seat: Seat) -> Bool {
  collection = db.collections.row(seat.0) else return false
  choice = collection.choice else return false
  db.limits.row(seat) is not none
    and db.payments.row(seat) is none
    and (choice.is_repriced or collection.had_earlier_choice)
}

pub spec fn has_disabled_organizer(db: State, accounts: Members, id: Str) -> Bool {
  db.collections.row(id) is some(saved) and accounts.get(saved.organizer_id)?.disabled == true
}

// Whether anyone in this collection has a saved record, even one that a mark hides.
pub spec fn has_saved_records(db: State, id: Str) -> Bool {
  any seat: Seat { seat.0 == id and db.paid_earlier.row(seat) is not none }
}

// Whether someone who has named a limit in this collection has no mark.
pub spec fn has_unmarked(db: State, id: Str) -> Bool {
  any seat: Seat {
    seat.0 == id and db.limits.row(seat) is not none and db.payments.row(seat) is none
  }
}

spec fn asked(limits: Limits, seat: Seat, price: Price) -> Int { share(limits, seat, price) else 0 }

// Each person is told their share by a call of their own. This is how those answers fit together.
pub proof fn shares_are_fair(limits: Limits, id: Str, price: Price) {
  require price.units <= total(limits, id)

  // These only leave out a group that's too large to hold or add up.
  require answered(limits, id).size <= Size.max_items()
  require split.shares(price.units, in_order(limits, id)) returns _

  // Everyone who has named a limit has a share, and nobody else does.
  claim every user_id: Text {
    (share(limits, (id, user_id), price) is none) == (limits.row((id, user_id)) is none)
  }

  // Nobody is asked for more than their limit.
  claim every seat in answered(limits, id) { asked(limits, seat, price) <= limit(limits, seat) }

  // Nobody pays over a cent more than someone who is below their limit.
  claim every seat in answered(limits, id) {
    if asked(limits, seat, price) < limit(limits, seat) {
      every other in answered(limits, id) {
        asked(limits, other, price) <= asked(limits, seat, price) + 1
      }
    }
  }

  // The shares add up to the price exactly.
  claim answered(limits, id).sum(seat => asked(limits, seat, price)) == price.units

  group = answered(limits, id)
  prove every at, seat in group { group.find(seat) == at }
  prove split.shares(price.units, in_order(limits, id)) is some(all)
    and group.map(seat => asked(limits, seat, price)) == all.map(part => Int(part))
}

// Whatever the others' limits are, nobody's share is outside the range that they were shown.
pub proof fn share_is_in_range(limits: Limits, seat: Seat, price: Price) {
  require limits.row(seat) is not none and price.units <= total(limits, seat.0)

  // These only leave out a group that's too large to hold or add up.
  require answered(limits, seat.0).size <= Size.max_items()
  require split.shares(price.units, in_order(limits, seat.0)) returns _

  claim share(limits, seat, price) is some(own)
    and least_share(limits, seat, price) <= own <= most_share(limits, seat, price)

  // If they're below their limit, each of the others pays at most a cent more.
  if split.shares(price.units, in_order(limits, seat.0)) is some(all)
      and answered(limits, seat.0).find(seat) is some(at) {
    sum_without(all, at, part => Int(part))
    if all[at] < limit(limits, seat) {
      sum_bounds(all.without(at), part => Int(part), 0, all[at] + 1)
      prove price.units < all.size * (all[at] + 1)
    }
  }
}

// Nothing that happens in another collection moves a total or a share. So while `State.rules` holds
// a price and its limits still, nobody's share changes.
pub proof fn only_its_own_limits_count(a: Limits, b: Limits, seat: Seat, price: Price) {
  require every other: Seat {
    if other.0 == seat.0 { identical(a.row(other), b.row(other)) }
  }

  claim total(a, seat.0) == total(b, seat.0)
  claim share(a, seat, price) == share(b, seat, price)

  same_members_sorted(answered(a, seat.0), answered(b, seat.0), (x, y) => x < y)
  prove in_order(a, seat.0) == in_order(b, seat.0)
}
