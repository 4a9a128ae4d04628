// Starting a collection, and listing one's own.
import calls
import time
import server/backend { Tx, User }
import ../share/money { Currency }
import ./access
import ./account
import ./state { Collection, State }

pub type Details = state.Details

pub data Summary { key id: Text, details: Details, organizer: Text }

export query mine(user: User, db: State) -> List<Summary> {
  access.all_viewers(db, user).map(viewer => Summary {
    id: viewer.collection_id,
    details: viewer.collection.details,
    organizer: account.name_of(db, viewer.collection.organizer_id),
  })
}

export mutation start(
  user: User,
  edit db: State,
  edit tx: Tx,
  details: Details,
  currency: Currency,
) -> Text {
  check_not_past(details.day, tx.now)
  id = tx.new_id()
  db.collections.insert(id, Collection { organizer_id: user.id, currency, details })
  id
}

// A day has passed only once it's over everywhere, which is twelve hours after it is in UTC.
fn check_not_past(day: time.Date?, now: Moment) {
  if day is some(date) and date < time.date(now - 12h) {
    fail calls.invalid("That day has already passed.", field: "day")
  }
}
