// Keeps each person's decisions about money in the order that they made them.
//
// A page goes on sending a request through an outage, and its user may change their mind on another
// device meanwhile. Comparing values would miss that if they ended up where they began.
import calls
import server/backend { Tx, User }
import ./access { Viewer }
import ./state { Contributor, State }

// What the claims mean by a page that's up to date. `record` has its own test of this, so that a
// slip there can't change the claims too.
pub spec fn is_up_to_date(db: State, user: User, id: Str, follows: Text?) -> Bool {
  follows is none or follows == db.contributors.row((id, user.id))?.last_decision
}

// `follows` is the person's last decision as their page knew it. Without it, as from a tab that an
// older release served, this one counts as their latest.
pub fn record(edit db: State, edit tx: Tx, viewer: Viewer, follows: Text?) {
  if follows is some(known) and known != viewer.contributor.last_decision {
    fail calls.invalid("You made another change meanwhile, so this one wasn't saved.")
  }

  db.contributors.put(viewer.seat(), Contributor {
    ..viewer.contributor,
    last_decision: tx.new_id(),
  })
}
