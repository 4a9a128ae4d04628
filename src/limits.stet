// A contributor's own limit.
import calls { Edit }
import server/backend { Tx, User }
import server/private_rows { Private }
import ../share/money { Limit }
import ./access
import ./amounts
import ./decisions
import ./state { State }

export query mine(user: User, db: State, id: Text) -> Limit? {
  // The limit that they're shown is the one that the split goes by.
  claim if succeeds and result is some(limit) {
    limit.units == amounts.limit(db.limits, (id, user.id))
  }

  access.own_limit(db, access.viewer(db, user, id, :see))
}

export mutation set(
  user: User,
  edit db: State,
  edit tx: Tx,
  id: Text,
  change: Edit<Limit?>,
  follows: Text? = none,
) -> Limit? {
  // The limit that the split goes by is the one that they sent.
  claim every was: Limit? {
    every sent: Limit {
      if succeeds and identical(change, Edit.of(was, some(sent))) {
        amounts.limit(db.limits, (id, user.id)) == sent.units
      }
    }
  }

  viewer = access.viewer(db, user, id, :set_limit)
  limit = change.over(access.own_limit(db, viewer))
    else fail calls.invalid("Enter an amount. Zero is fine.")
  decisions.record(edit db, edit tx, viewer, follows)
  db.limits.put(viewer.seat(), Private(user.id, limit))
  limit
}
