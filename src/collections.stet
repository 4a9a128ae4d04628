// Starting a collection, looking at it, editing it and deleting it.
import calls { Edit }
import time
import server/backend { Request, Tx, User }
import server/members { Members }
import ../share/money { Currency, Money }
import ./access { Action, Viewer }
import ./account
import ./amounts
import ./ledger
import ./payments { Difference }
import ./revisions { Revised }
import ./state { Collection, Contributor, database, Seat, State }
import ./decisions

pub type Choice = state.Choice
pub type Details = state.Details

// For each organizer. Joining doesn't count.
const max_collections = 50

// Where one person stands in a collection. They owe their whole share if they have no record, and
// hold off if they'd be paying a disabled organizer.
pub type Standing =
  | needs_limit
  | awaits_choice
  | owes(Money)
  | settles(Difference)
  | holds_off
  | awaits_others
  | complete

spec fn Standing.asks_what_is_due(self, db: State, seat: Seat) -> Bool {
  due = if db.payments.row(seat) is none { amounts.share_of_choice(db, seat) } else { none }
  match self {
    :owes(amount) => due == amount.units and amounts.paid_so_far(db, seat) is none
    :settles(rest) => due is some(share)
      and amounts.paid_so_far(db, seat) is some(paid)
      and paid + rest.net() == share
      and rest.points_the_right_way()
    :holds_off =>
      due is some(share) and (if amounts.paid_so_far(db, seat) is some(paid) { paid < share })
    else => due is none
  }
}

fn Standing.asks_for_money(self) -> Bool { self is :owes(_) | :settles(:to_pay(_)) }

// A collection is on hold while its organizer's account is disabled.
pub data Summary {
  key id: Text,
  details: Details,
  currency: Currency,
  organizer: Text,
  is_organizer: Bool,
  standing: Standing,
  has_notice: Bool,
  is_on_hold: Bool,
}

// A query that takes `db` can't read the accounts. privacy.stet covers `summaries_for`, so keep all
// the work there.
export query mine(user: User, request: Request) -> List<Summary> {
  accounts = database.members()
  database.read(request, db => summaries_for(user, db, accounts))
}

pub fn summaries_for(user: User, db: State, accounts: Members) -> List<Summary> {
  // The home screen asks for your share, less what you've paid so far, until you've marked it.
  claim if succeeds {
    every summary in result { summary.standing.asks_what_is_due(db, (summary.id, user.id)) }
  }

  claim if succeeds {
    every summary in result {
      summary.has_notice == amounts.needs_notice(db, (summary.id, user.id))
    }
  }

  // Nobody is asked to pay a disabled organizer, or told to hold off paying any other.
  claim if succeeds {
    every summary in result {
      summary.is_on_hold == amounts.has_disabled_organizer(db, accounts, summary.id)
        and if summary.is_on_hold {
          summary.standing is not :owes(_) | :settles(:to_pay(_))
        } else {
          summary.standing is not :holds_off
        }
    }
  }

  // No collection of theirs is left off it.
  claim if succeeds {
    every id: Text {
      if access.belongs(db, user, id) { result.any(summary => summary.id == id) }
    }
  }

  access.all_viewers(db, user).map(viewer => summary_for(db, accounts, viewer))
}

fn summary_for(db: State, accounts: Members, viewer: Viewer) -> Summary {
  is_on_hold = account.is_disabled(accounts, viewer.collection.organizer_id)
  usual = standing(db, viewer)
  Summary {
    id: viewer.collection_id,
    details: viewer.collection.details,
    organizer: account.name_of(db, viewer.collection.organizer_id),
    currency: viewer.collection.currency,
    is_organizer: viewer.collection.organizer_id == viewer.user_id,
    standing: if is_on_hold and usual.asks_for_money() { :holds_off } else { usual },
    has_notice: payments.has_notice(db, viewer),
    is_on_hold,
  }
}

fn standing(db: State, viewer: Viewer) -> Standing {
  if viewer.collection.choice is none {
    return if db.limits.has(viewer.seat()) { :awaits_choice } else { :needs_limit }
  }

  progress = payments.progress_for(db, viewer)
  if progress.own_share is some(share) and not share.is_paid {
    return if share.difference is some(rest) { :settles(rest) } else { :owes(share.amount) }
  }

  if progress.paid_count == progress.share_count { :complete } else { :awaits_others }
}

pub data Overview {
  id: Text,
  details: Details,
  details_revision: Text,
  currency: Currency,
  organizer: Text,
  choice: Choice?,
  allowed: List<Action>,
  last_decision: Text,
}

export query overview(user: User, db: State, id: Text) -> Overview {
  viewer = access.viewer(db, user, id, :see)
  Overview {
    id,
    details: viewer.collection.details,
    details_revision: viewer.collection.details_revision,
    currency: viewer.collection.currency,
    organizer: account.name_of(db, viewer.collection.organizer_id),
    choice: viewer.collection.choice,
    allowed: Action.all.filter(action => viewer.may(action)),
    last_decision: viewer.contributor.last_decision,
  }
}

export mutation start(
  user: User,
  edit db: State,
  edit tx: Tx,
  details: Details,
  currency: Currency,
) -> Text {
  if db.collections.count_by(it => it.organizer, user.id) >= max_collections {
    fail calls.invalid(
      "You can organize up to {max_collections} collections at a time. Delete an old one first."
    )
  }

  check_not_past(details.day, tx.now)
  id = tx.new_id()
  db.collections.insert(id, Collection {
    organizer_id: user.id,
    currency,
    details,
    invite_code: tx.new_id(),
  })

  db.contributors.insert((id, user.id), Contributor { joined: tx.now })
  id
}

export mutation update(
  user: User,
  edit db: State,
  edit tx: Tx,
  id: Text,
  change: Edit<Revised<Details>>,
) -> Revised<Details> {
  claim if succeeds {
    revisions.began_at(change, (old db.collections).row(id)?.details_revision)
  }

  saved = access.viewer(db, user, id, :edit_details).collection
  was = Revised { value: saved.details, revision: saved.details_revision }
  revised = revisions.revise(edit tx, was, change)
  details = revised.value
  if details.day != saved.details.day { check_not_past(details.day, tx.now) }
  db.collections.put(id, Collection { ..saved, details, details_revision: revised.revision })
  revised
}

export mutation delete(user: User, edit db: State, edit tx: Tx, id: Text, follows: Text? = none) {
  spec may_delete =
    access.organizes(old db, user, id) and decisions.is_up_to_date(old db, user, id, follows)
  spec is_owed = if (old db.collections).row(id)?.choice is none {
    amounts.has_saved_records(old db, id)
  } else {
    amounts.has_unmarked(old db, id)
  }

  // The organizer can delete it unless there's something to settle, and then none of it is left.
  claim succeeds == (may_delete and not is_owed)
  claim if succeeds { db.collections.row(id) is none } else { identical(db, old db) }
  claim every seat: Seat {
    if succeeds and seat.0 == id {
      db.limits.row(seat) is none
        and db.payments.row(seat) is none
        and db.paid_earlier.row(seat) is none
        and db.contributors.row(seat) is none
    }
  }

  viewer = access.viewer(db, user, id, :delete)
  if viewer.collection.choice is not none and has_unmarked(db, id) {
    fail calls.forbidden("Every share has to be marked as paid first.")
  }

  if viewer.collection.choice is none and has_saved_records(db, id) {
    fail calls.forbidden(
      "Give back what people paid earlier, and ask each to say “I have it all back” first. Remove any whose account is disabled."
    )
  }

  decisions.record(edit db, edit tx, viewer, follows)
  _ = db.paid_earlier.remove_range(:under(id))
  _ = db.payments.remove_range(:under(id))
  _ = db.limits.remove_range(:under(id))
  _ = db.contributors.remove_range(:under(id))
  _ = db.gift_revisions.remove_range(:under(id))
  db.collections.remove(id)
}

fn has_unmarked(db: State, id: Str) -> Bool {
  claim result == amounts.has_unmarked(db, id)

  ledger.seats_with_limits(db.limits, id).any(seat => not db.payments.has(seat))
}

fn has_saved_records(db: State, id: Str) -> Bool {
  claim result == amounts.has_saved_records(db, id)

  not db.paid_earlier.all().under(id).keys().is_empty()
}

// A day has passed only once it's over everywhere, which is twelve hours after it is in UTC.
fn check_not_past(day: time.Date?, now: Moment) {
  if day is some(date) and date < time.date(now - 12h) {
    fail calls.invalid("That day has already passed.", field: "day")
  }
}
