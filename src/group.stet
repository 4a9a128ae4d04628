// Who is in a collection, and how they join and leave it.
import calls
import server/backend { Request, Tx, User }
import server/members { Members }
import ../share/occasions { Occasion }
import ./access { Viewer }
import ./account
import ./amounts
import ./decisions
import ./revisions
import ./state { Collection, Contributor, database, Seat, State }

// Each screen lists everyone, and splits each price among them.
const max_contributors = 200

// `has_paid` means that they have a mark. `paid_earlier` is the label "Paid earlier", for a record
// and no mark, so it's false for some who have a row in the table of that name. Those two and
// `is_disabled` are none for anyone who may not know them.
pub data Person {
  key id: Text,
  name: Text,
  is_you: Bool,
  is_organizer: Bool,
  has_limit: Bool,
  has_paid: Bool?,
  paid_earlier: Bool?,
  is_disabled: Bool?,
}

// Only the organizer gets `invite_code`. It's on hold while the organizer's account is disabled.
pub data Roster { people: List<Person>, invite_code: Text?, is_on_hold: Bool }

// A query that takes `db` can't read the accounts. privacy.stet covers `roster_for`, so keep all
// the work there.
export query roster(user: User, request: Request, id: Text) -> Roster {
  accounts = database.members()
  database.read(request, db => roster_for(user, db, accounts, id))
}

// Lists people in the order that they joined.
pub fn roster_for(user: User, db: State, accounts: Members, id: Str) -> Roster {
  viewer = access.viewer(db, user, id, :see)
  rows = db.contributors.all().under(id).to_list().sorted_by(((_, row)) => row.joined)
  people = rows.map(((seat, _)) => Person {
    id: seat.1,
    name: account.name_of(db, seat.1),
    is_you: seat.1 == user.id,
    is_organizer: seat.1 == viewer.collection.organizer_id,
    has_limit: db.limits.has(seat),
    has_paid: if viewer.may(:see_who_paid) { db.payments.has(seat) } else { none },
    paid_earlier: if viewer.may(:see_who_paid) {
      db.paid_earlier.has(seat) and not db.payments.has(seat)
    } else {
      none
    },
    is_disabled: if viewer.may(:see_who_is_disabled) {
      account.is_disabled(accounts, seat.1)
    } else {
      none
    },
  })

  Roster {
    people,
    invite_code: if viewer.may(:invite) { viewer.collection.invite_code } else { none },
    is_on_hold: account.is_disabled(accounts, viewer.collection.organizer_id),
  }
}

// As a claim of `roster_for`, this would hide its code from the proof of privacy.
pub proof fn roster_shows_hold(user: User, db: State, accounts: Members, id: Str) {
  require roster_for(user, db, accounts, id) returns _
  claim roster_for(user, db, accounts, id).is_on_hold
    == amounts.has_disabled_organizer(db, accounts, id)
}

// All that a link shows before its holder joins. `joined_id` is the collection's, once they have.
pub data Invitation { recipient: Text, occasion: Occasion, organizer: Text, joined_id: Text? }

export query invitation(user: User, db: State, code: Text) -> Invitation {
  (id, collection) = access.invited_to(db, code)
  Invitation {
    recipient: collection.details.recipient,
    occasion: collection.details.occasion,
    organizer: account.name_of(db, collection.organizer_id),
    joined_id: if db.contributors.has((id, user.id)) { id } else { none },
  }
}

// Returns the collection's id. Joining twice changes nothing.
export mutation join(user: User, edit db: State, edit tx: Tx, code: Text) -> Text {
  (id, _) = access.invited_to(db, code)
  if db.contributors.has((id, user.id)) { return id }
  if db.contributors.count_under(id) >= max_contributors {
    fail calls.invalid("This collection is full, with {max_contributors} people.")
  }

  // They may have been here before, and no request from that time should count.
  db.contributors.insert((id, user.id), Contributor {
    joined: tx.now,
    last_decision: tx.new_id(),
    message_revision: revisions.for_joiner(edit tx),
  })

  id
}

export mutation leave(user: User, edit db: State, edit tx: Tx, id: Text, follows: Text? = none) {
  // Nobody walks away from a record, even their own.
  claim if succeeds { amounts.paid_so_far(old db, (id, user.id)) is none }

  viewer = access.viewer(db, user, id, :leave)
  decisions.record(edit db, edit tx, viewer, follows)
  check_no_share(db, viewer, user.id)
  if db.paid_earlier.has(viewer.seat()) {
    fail calls.invalid("Get back what you've paid, and say “I have it all back” before you leave.")
  }

  vacate(edit db, viewer.seat())
}

// The link changes too, or they could come straight back. `will_refund` says that the organizer was
// asked to return a disabled account's money, so no record goes after a question that didn't say
// so.
export mutation remove(
  user: User,
  edit db: State,
  edit tx: Tx,
  id: Text,
  person_id: Text,
  follows: Text? = none,
  will_refund: Bool = false,
) {
  claim if succeeds and amounts.paid_so_far(old db, (id, person_id)) is not none {
    will_refund
      and (old tx.members).get(person_id)?.disabled == true
      and (old db.collections).row(id)?.choice is none
  }

  viewer = access.viewer(db, user, id, :remove_people)
  if person_id == user.id { fail calls.invalid("You can't remove yourself.") }
  if not db.contributors.has((id, person_id)) { fail calls.not_found("They've already left.") }
  decisions.record(edit db, edit tx, viewer, follows)
  check_no_share(db, viewer, person_id)
  if db.paid_earlier.has((id, person_id)) {
    if viewer.collection.choice is not none or not account.is_disabled(tx.members, person_id) {
      fail calls.invalid(
        "Give back what they paid earlier, and ask them to say “I have it all back” first."
      )
    }

    if not will_refund {
      fail calls.invalid("Their money has to be returned by hand. Reload the page, and try again.")
    }
  }

  vacate(edit db, (id, person_id))
  replace_code(edit db, edit tx, viewer)
}

export mutation reset_link(user: User, edit db: State, edit tx: Tx, id: Text) {
  viewer = access.viewer(db, user, id, :invite)
  replace_code(edit db, edit tx, viewer)
}

fn check_no_share(db: State, viewer: Viewer, person_id: Str) {
  if viewer.collection.choice is not none and db.limits.has((viewer.collection_id, person_id)) {
    fail calls.invalid("Everyone with a share has to stay, unless the choice is undone.")
  }
}

fn vacate(edit db: State, seat: Seat) {
  db.paid_earlier.remove(seat)
  db.limits.remove(seat)
  db.contributors.remove(seat)
}

fn replace_code(edit db: State, edit tx: Tx, viewer: Viewer) {
  db.collections.put(viewer.collection_id, Collection {
    ..viewer.collection,
    invite_code: tx.new_id(),
  })
}
