// The only code that opens a saved limit or record. main.stet lists who may ask it to.
import server/private_rows { Private }
import ../share/money { Limit, Money, Price }
import ../share/split { Cents }
import ./access { Viewer }
import ./amounts
import ./state { Limits, Marks, Records, Seat, State }

// ## Limits
// A limit leaves this module only for its owner. Others learn what's affordable, and their own
// share of the chosen gift.

pub fn own_limit(db: State, viewer: Viewer) -> Limit? {
  claim if result is not none { db.limits.row(viewer.seat())?.owner == viewer.user_id }

  stored = try db.limits.get(viewer.seat())
  stored.read(private_rows.read_as(viewer.user_id))
}

// The least and the most that someone could be asked for, whatever the others' limits are.
pub data ShareRange { low: Money, high: Money }

// What a price means for one person. They have no range if they haven't named a limit.
pub type Quote = out_of_reach | affordable(own_range: ShareRange?)

// Whether this is the right quote for the person in that seat. `amounts.share_is_in_range` proves
// that their share is then within it.
pub spec fn Quote.is_for(self, limits: Limits, seat: Seat, price: Price) -> Bool {
  is_covered = price.units <= amounts.total(limits, seat.0)
  match self {
    :out_of_reach => not is_covered
    :affordable(none) => is_covered and limits.row(seat) is none
    :affordable(some(range)) => is_covered
      and limits.row(seat) is not none
      and range.low.units == amounts.least_share(limits, seat, price)
      and range.high.units == amounts.most_share(limits, seat, price)
  }
}

pub fn quote(db: State, viewer: Viewer, price: Price) -> Quote {
  claim result.is_for(db.limits, viewer.seat(), price)
  claim (result is :out_of_reach) != can_afford(db.limits, viewer.collection_id, price)
  claim if result is :affordable(some(range)) {
    own_limit(db, viewer) is some(limit) and 0 <= range.low <= range.high <= limit
  }

  if not can_afford(db.limits, viewer.collection_id, price) { return :out_of_reach }
  limit = own_limit(db, viewer) else return :affordable(none)
  even_share = Money.units(price.units / seats_with_limits(db.limits, viewer.collection_id).size)
  :affordable(ShareRange { low: min(even_share, limit), high: min(price, limit) })
}

// This takes no price, since an exact share of any other gift would give away limits.
pub fn share_of_choice(db: State, viewer: Viewer) -> Money? {
  claim if result is some(share) { own_limit(db, viewer) is some(limit) and 0 <= share <= limit }

  choice = try viewer.collection.choice
  share_at(db.limits, viewer.seat(), choice.idea.price)
}

fn share_at(limits: Limits, seat: Seat, chosen_price: Price) -> Money? {
  claim result?.units == amounts.share(limits, seat, chosen_price)
  claim (result is none) == (limits.row(seat) is none)

  seats = seats_with_limits(limits, seat.0)
  shares = split.shares(chosen_price.units, limits_at(limits, seats))
    else panic("a chosen gift's limits are locked")
  Money.units(shares[try seats.find(seat)])
}

pub fn can_afford(limits: Limits, id: Str, price: Price) -> Bool {
  claim result == (price.units <= amounts.total(limits, id))

  split.can_afford(price.units, limits_at(limits, seats_with_limits(limits, id)))
}

pub fn seats_with_limits(limits: Limits, id: Str) -> List<Seat> {
  claim result == amounts.answered(limits, id)

  seats = limits.all().under(id).keys()
  proof same_members_sorted(seats, amounts.answered(limits, id), (a, b) => a < b)
  seats
}

fn limits_at(limits: Limits, seats: [Seat]) -> List<Cents> {
  claim result == seats.map(seat => amounts.limit(limits, seat))

  seats.map(seat => limit_at(limits, seat))
}

fn limit_at(limits: Limits, seat: Seat) -> Cents {
  stored = limits.get(seat) else panic("the seat came from this table")
  limit = stored.read(private_rows.read_as(seat.1)) else panic("a limit is in its owner's seat")
  limit.units
}

// ## Records
// What someone has paid so far gives away their share, so it too leaves this module only for them.

pub fn paid_so_far(db: State, viewer: Viewer) -> Money? { record_at(db, viewer.seat()) }

// For the rules, which needn't know the amount.
pub fn has_same_record(before: State, after: State, seat: Seat) -> Bool {
  claim result == (amounts.paid_so_far(before, seat) == amounts.paid_so_far(after, seat))

  record_at(before, seat) == record_at(after, seat)
}

// Each marked share stays its owner's record. Call this before the price or the choice changes.
pub fn clear_marks(edit db: State, id: Str) {
  claim identical(db, State { ..old db, payments: db.payments, paid_earlier: db.paid_earlier })
  claim every seat: Seat { seat.0 != id or db.payments.row(seat) is none }
  claim every seat: Seat {
    seat.0 != id or amounts.saved_record(db, seat) == amounts.paid_so_far(old db, seat)
  }

  if db.collections.get(id)?.choice is some(choice) {
    save_marked_shares(edit db.paid_earlier, db.payments, db.limits, id, choice.idea.price)
    proof saved_shares_are_records(old db, db, id, choice.idea.price)
  }

  _ = db.payments.remove_range(:under(id))
}

fn save_marked_shares(edit records: Records, marks: Marks, limits: Limits, id: Str, price: Price) {
  claim are_saved(old records, records, marks, limits, id, price)

  seats = seats_with_limits(limits, id)
  for done, seat in seats {
    invariant every other: Seat {
      if seats[..done].has(other) and marks.row(other) is not none {
        holds_share(records, limits, other, price)
      } else {
        identical(records.row(other), (old records).row(other))
      }
    }

    if marks.has(seat) and share_at(limits, seat, price) is some(share) {
      records.put(seat, Private(seat.1, share))
    }
  }
}

spec fn are_saved(
  was: Records,
  now: Records,
  marks: Marks,
  limits: Limits,
  id: Str,
  price: Price,
) -> Bool {
  every seat: Seat {
    if seat.0 == id and limits.row(seat) is not none and marks.row(seat) is not none {
      holds_share(now, limits, seat, price)
    } else {
      identical(now.row(seat), was.row(seat))
    }
  }
}

proof fn saved_shares_are_records(before: State, after: State, id: Str, price: Price) {
  require before.collections.row(id)?.choice?.idea.price == price
  require are_saved(
    before.paid_earlier, after.paid_earlier, before.payments, before.limits, id, price,
  )
  claim every seat: Seat {
    seat.0 != id or amounts.saved_record(after, seat) == amounts.paid_so_far(before, seat)
  }
}

spec fn holds_share(records: Records, limits: Limits, seat: Seat, price: Price) -> Bool {
  amounts.share(limits, seat, price) is some(share)
    and records.row(seat)?.owner == seat.1
    and identical(records.row(seat), some(Private(seat.1, Money.units(share))))
}

fn record_at(db: State, seat: Seat) -> Money? {
  claim result?.units == amounts.paid_so_far(db, seat)

  if marked_share(db, seat) is some(share) { return share }
  stored = try db.paid_earlier.get(seat)
  stored.read(private_rows.read_as(seat.1)) else panic("a record is in its owner's seat")
}

fn marked_share(db: State, seat: Seat) -> Money? {
  claim result?.units == amounts.marked_share(db, seat)

  if not db.payments.has(seat) { return none }
  choice = try db.collections.get(seat.0)?.choice
  share_at(db.limits, seat, choice.idea.price)
}
