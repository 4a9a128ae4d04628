// The email that tells contributors when a gift is chosen, its price changes or the choice is
// undone. It has no amounts in it, since a work inbox is seldom private.
import json { Json }
import tasks
import server/backend { Tx }
import server/jobs
import server/mail
import server/private_rows
import server/rate
import ./account
import ./letters
import ./mail_settings { Mailer }
import ./state { Collection, database, Seat, State }

data Addressee { collection_id: Text, user_id: Text }
Addressee is Json { is_saved = true }

data News {}

News is jobs.Queue {
  name = "news"
  Value = Addressee
}

// For one person in one collection. An email over this limit waits, and later news replaces it, so
// an organizer who keeps changing their mind can't flood an inbox.
const pace = rate.Rate { name: "news", n: 1, per: 1h, burst: 6 }

// Those whose email is with the relay. Replacing a job doesn't stop a try that has begun, so the
// next has to wait for it, or old news could be taken last.
shared port Outbox = Sending { reserve, release }

type Sending { seats: Set<Seat> = Set() }
unique type Reservation { seat: Seat } cleanup Outbox.release(seat)

fn Sending.reserve(edit self, seat: Seat) -> Reservation? {
  if @seats.add(seat) { Reservation { seat } } else { none }
}

fn Sending.release(edit self, seat: Seat) { @seats.swap_remove(seat) }

// How long the relay is given to finish with any email that it had when the server was killed.
const pause_after_restart = 15s

// Queues an email for everyone else who has named a limit, in place of any that's still waiting.
pub fn announce(db: State, edit tx: Tx, collection_id: Str) {
  // What's queued isn't made from a limit, though the mutation that calls this may open them.
  claim never uses private_rows.read_as
  claim identical(tx.members, old tx.members)

  News {}.remove_for(edit tx, collection_id)
  for (_, user_id) in db.limits.all().under(collection_id).keys() {
    invariant identical(tx.members, old tx.members)

    if user_id != tx.user_id {
      News {}.add(edit tx, collection_id, Addressee { collection_id, user_id })
    }
  }
}

// Sends the news until the server stops. `account_mail` logs what's wrong with the settings.
pub fn send_all() {
  (mailer, site_url) = (mail_settings.mailer(), mail_settings.site_url()) catch _ { return }
  if database.jobs().count(News {}) > 0 and tasks.sleep(pause_after_restart) is not :woke { return }
  with Outbox = Sending {} {
    News {}.run_calls(database, :one_peer, job => send(mailer, site_url, job.value))
  }
}

// This describes the collection as it is now, so an email that was held up isn't out of date.
fn send(mailer: Mailer, site_url: Href, to: Addressee) {
  seat = (to.collection_id, to.user_id)
  _reservation = Outbox.reserve(seat) else fail jobs.again_in(2s)
  db = database.state()
  collection = db.collections.get(to.collection_id) else return
  (subject, news) = wording(collection, account.name_of(db, collection.organizer_id))
  message = letters.compose(mailer, site_url, seat, subject, news) else return

  turn = rate.try_charge(pace, "{to.collection_id} {to.user_id}", 1) else fail jobs.again_in(5m)
  sent = with mail.Transport = mailer.relay { mail.try_send("", message) }
  jobs.require_sent(sent) catch e {
    rate.refund(pace, take turn)
    fail e
  }

  rate.commit(take turn)
}

// The subject doesn't say who the gift is for, in case they're standing behind the reader.
fn wording(collection: Collection, organizer: Str) -> (Text, Text) {
  recipient = collection.details.recipient
  match collection.choice {
    some(choice) if choice.is_repriced => (
      "The gift's price has changed",
      "{organizer} changed the price of “{choice.idea.name}” for {recipient}. Please check your share, and mark it again:",
    )
    some(choice) => (
      "A gift has been chosen",
      "{organizer} chose “{choice.idea.name}” for {recipient}. Your share is here:",
    )
    none => (
      "Please hold off paying",
      "{organizer} is choosing again for {recipient}, so there's nothing to pay yet.",
    )
  }
}
