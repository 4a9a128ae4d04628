// The email that an organizer sends to those whom the group is waiting for.
import calls
import json { Json }
import server/backend { Tx, User }
import server/jobs
import server/mail
import server/members { Members }
import ./access
import ./account
import ./amounts
import ./letters
import ./mail_settings { Mailer }
import ./state { Collection, database, Seat, State }

type Ask = name_limit | mark_share
Ask is Json

data Reminder { collection_id: Text, user_id: Text, ask: Ask }
Reminder is Json { is_saved = true }

// This is apart from the queue in news.stet, so neither replaces or holds up the other's email.
data Reminders {}

Reminders is jobs.Queue {
  name = "reminders"
  Value = Reminder
}

const time_between = 24h

// Returns the names of those who were reminded, in the order that they joined. It isn't a decision
// about money, so it puts no page out of date.
export mutation send(user: User, edit db: State, edit tx: Tx, id: Text) -> List<Text> {
  spec is_too_soon =
    (old db.collections).row(id)?.reminded_at is some(last) and (old tx.now) - last < 24h

  // The organizer can send one unless the last was under 24 hours ago, and nobody else ever can.
  claim succeeds == (access.organizes(old db, user, id) and not is_too_soon)

  // They're told the names of just those whom the group is waiting for.
  claim if succeeds {
    result
      == seats_to_remind(old db, old tx.members, id).map(seat => account.name_of(old db, seat.1))
  }

  // It counts as a reminder just when there's someone to remind. Otherwise nothing is saved or
  // queued.
  claim if succeeds {
    result.is_empty()
      == not any seat: Seat { seat.0 == id and is_awaited(old db, old tx.members, seat) }
  }

  claim if fails or result.is_empty() {
    identical(db, old db) and identical(tx, old tx)
  } else {
    db.collections.row(id)?.reminded_at == old tx.now
  }

  // It changes no limit, share, mark or record, here or in any other collection.
  claim identical(db, State { ..old db, collections: db.collections })
  claim every seat: Seat {
    amounts.share_of_choice(db, seat) == amounts.share_of_choice(old db, seat)
      and amounts.paid_so_far(db, seat) == amounts.paid_so_far(old db, seat)
  }

  saved = access.viewer(db, user, id, :remind).collection
  if saved.reminded_at is some(last) and tx.now - last < time_between {
    time_left = in_words(time_between - (tx.now - last))
    fail calls.invalid("You can send one reminder in 24 hours. The next can go in {time_left}.")
  }

  seats = seats_to_remind(db, tx.members, id)
  if seats.is_empty() { return [] }
  names = seats.map(seat => account.name_of(db, seat.1))
  db.collections.put(id, Collection { ..saved, reminded_at: tx.now })
  queue(edit tx, id, seats, ask_in(saved))
  names
}

fn queue(edit tx: Tx, collection_id: Str, seats: [Seat], ask: Ask) {
  claim identical(tx.members, old tx.members)

  // After a long outage, the last one may still be waiting, and nobody needs both.
  Reminders {}.remove_for(edit tx, collection_id)
  for (_, user_id) in seats {
    invariant identical(tx.members, old tx.members)

    Reminders {}.add(edit tx, collection_id, Reminder { collection_id, user_id, ask })
  }
}

// Whether this person has yet to name a limit or, once a gift is chosen, to mark their share.
pub spec fn is_awaited(db: State, accounts: Members, seat: Seat) -> Bool {
  collection = db.collections.row(seat.0) else return false
  has_limit = db.limits.row(seat) is not none
  db.contributors.row(seat) is not none
    and seat.1 != collection.organizer_id
    and accounts.get(seat.1)?.disabled != true
    and if collection.choice is none {
      not has_limit
    } else {
      has_limit and db.payments.row(seat) is none
    }
}

// This is rounded up, so that a try at that time isn't refused too.
fn in_words(time_left: Duration) -> Text {
  minutes = time_left.round_up(1m) / 1m
  match (minutes / 60, minutes % 60) {
    (0, rest) => rest.with_noun("minute")
    (hours, 0) => hours.with_noun("hour")
    (hours, rest) => "{hours.with_noun("hour")} and {rest.with_noun("minute")}"
  }
}

pub fn seats_to_remind(db: State, accounts: Members, id: Str) -> List<Seat> {
  claim result == as_joined(db, id).filter(seat => is_awaited(db, accounts, seat))

  as_joined(db, id).filter(seat => needs_reminding(db, accounts, seat))
}

pub fn as_joined(db: State, id: Str) -> List<Seat> {
  claim every seat: Seat {
    result.has(seat) == (seat.0 == id and db.contributors.row(seat) is not none)
  }

  db.contributors.all().under(id).keys().sorted_by(seat => joined_at(db, seat))
}

fn joined_at(db: State, seat: Seat) -> Moment {
  db.contributors.get(seat)?.joined else panic("the seat came from this table")
}

// An unmarked share counts even if there's nothing left to pay on it. The organizer sees who hasn't
// marked, so leaving someone out would show that their share is zero, or has stopped at their
// limit.
fn needs_reminding(db: State, accounts: Members, seat: Seat) -> Bool {
  collection = db.collections.get(seat.0) else return false
  if seat.1 == collection.organizer_id or account.is_disabled(accounts, seat.1) { return false }
  match ask_in(collection) {
    :name_limit => not db.limits.has(seat)
    :mark_share => db.limits.has(seat) and not db.payments.has(seat)
  }
}

fn ask_in(collection: Collection) -> Ask {
  if collection.choice is none { :name_limit } else { :mark_share }
}

// Sends reminders until the server stops. `account_mail` logs what's wrong with the settings.
pub fn deliver_all() {
  (mailer, site_url) = (mail_settings.mailer(), mail_settings.site_url()) catch _ { return }
  Reminders {}.run_calls(database, :one_peer, job => deliver(mailer, site_url, job.value))
}

// One that was held up is dropped if what it asks no longer applies.
fn deliver(mailer: Mailer, site_url: Href, reminder: Reminder) {
  db = database.state()
  seat = (reminder.collection_id, reminder.user_id)
  collection = db.collections.get(seat.0) else return
  if ask_in(collection) != reminder.ask or not needs_reminding(db, database.members(), seat) {
    return
  }

  is_on_hold = account.is_disabled(database.members(), collection.organizer_id)
  if reminder.ask is :mark_share and is_on_hold { return }

  organizer = account.name_of(db, collection.organizer_id)
  (subject, text) = wording(reminder.ask, organizer, collection.details.recipient)
  message = letters.compose(mailer, site_url, seat, subject, text) else return
  with mail.Transport = mailer.relay { jobs.require_sent(mail.try_send("", message)) }
}

// There are no amounts, and the subject doesn't say who the gift is for.
fn wording(ask: Ask, organizer: Str, recipient: Str) -> (Text, Text) {
  match ask {
    :name_limit => (
      "A reminder to name your limit",
      "{organizer} is organizing a gift for {recipient}. Please name your limit, which is the most you'd like to pay. Zero is fine:",
    )
    :mark_share => (
      "A reminder to check your share",
      "{organizer} is collecting for {recipient}'s gift. Please check your share, and mark it:",
    )
  }
}
