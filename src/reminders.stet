// The email that an organizer sends to those whom the group is waiting for.
import calls
import json { Json }
import server/backend { Tx, User }
import server/jobs
import server/mail
import server/members { Members }
import ./access
import ./account
import ./letters
import ./mail_settings { Mailer }
import ./state { Collection, database, Seat, State }

type Ask = name_limit | mark_share
Ask is Json

data Reminder { collection_id: Text, user_id: Text, ask: Ask }
Reminder is Json { is_saved = true }

// This is apart from the queue in news.stet, so neither replaces or holds up the other's email.
data Reminders {}

Reminders is jobs.Queue {
  name = "reminders"
  Value = Reminder
}

const time_between = 24h

// Returns the names of those who were reminded, in the order that they joined. It isn't a decision
// about money, so it puts no page out of date.
export mutation send(user: User, edit db: State, edit tx: Tx, id: Text) -> List<Text> {
  saved = access.viewer(db, user, id, :remind).collection
  if saved.reminded_at is some(last) and tx.now - last < time_between {
    time_left = in_words(time_between - (tx.now - last))
    fail calls.invalid("You can send one reminder in 24 hours. The next can go in {time_left}.")
  }

  reminders = all_due(db, tx.members, id)
  if reminders.is_empty() { return [] }
  db.collections.put(id, Collection { ..saved, reminded_at: tx.now })

  // After a long outage, the last one may still be waiting, and nobody needs both.
  Reminders {}.remove_for(edit tx, id)
  for reminder in reminders { Reminders {}.add(edit tx, id, reminder) }
  reminders.map(reminder => account.name_of(db, reminder.user_id))
}

// This is rounded up, so that a try at that time isn't refused too.
fn in_words(time_left: Duration) -> Text {
  minutes = time_left.round_up(1m) / 1m
  match (minutes / 60, minutes % 60) {
    (0, rest) => rest.with_noun("minute")
    (hours, 0) => hours.with_noun("hour")
    (hours, rest) => "{hours.with_noun("hour")} and {rest.with_noun("minute")}"
  }
}

fn all_due(db: State, accounts: Members, id: Str) -> List<Reminder> {
  rows = db.contributors.all().under(id).to_list().sorted_by(((_, row)) => row.joined)
  rows.filter_map(((seat, _)) => {
    Reminder { collection_id: id, user_id: seat.1, ask: try ask_for(db, accounts, seat) }
  })
}

// An unmarked share counts even if there's nothing left to pay on it. The organizer sees who hasn't
// marked, so leaving someone out would show that their share is zero, or has stopped at their
// limit.
fn ask_for(db: State, accounts: Members, seat: Seat) -> Ask? {
  collection = try db.collections.get(seat.0)
  if seat.1 == collection.organizer_id or account.is_disabled(accounts, seat.1) { return none }
  match (collection.choice, db.limits.has(seat)) {
    (none, false) => :name_limit
    (some(_), true) if not db.payments.has(seat) => :mark_share
    else => none
  }
}

// Sends reminders until the server stops. `account_mail` logs what's wrong with the settings.
pub fn deliver_all() {
  (mailer, site_url) = (mail_settings.mailer(), mail_settings.site_url()) catch _ { return }
  Reminders {}.run_calls(database, :one_peer, job => deliver(mailer, site_url, job.value))
}

// One that was held up is dropped if what it asks no longer applies.
fn deliver(mailer: Mailer, site_url: Href, reminder: Reminder) {
  db = database.state()
  seat = (reminder.collection_id, reminder.user_id)
  if ask_for(db, database.members(), seat) != reminder.ask { return }
  collection = db.collections.get(seat.0) else panic("it has something to ask")
  organizer = account.name_of(db, collection.organizer_id)
  (subject, text) = wording(reminder.ask, organizer, collection.details.recipient)
  message = letters.compose(mailer, site_url, seat, subject, text) else return
  with mail.Transport = mailer.relay { jobs.require_sent(mail.try_send("", message)) }
}

// There are no amounts, and the subject doesn't say who the gift is for.
fn wording(ask: Ask, organizer: Str, recipient: Str) -> (Text, Text) {
  match ask {
    :name_limit => (
      "A reminder to name your limit",
      "{organizer} is organizing a gift for {recipient}. Please name your limit, which is the most you'd like to pay. Zero is fine:",
    )
    :mark_share => (
      "A reminder to check your share",
      "{organizer} is collecting for {recipient}'s gift. Please check your share, and mark it:",
    )
  }
}
