// A contributor's own limit.
import calls { Edit }
import server/backend { User }
import server/private_rows { Private }
import ../share/money { Limit }
import ./access
import ./amounts
import ./state { State }

export query mine(user: User, db: State, id: Text) -> Limit? {
  // The limit that they're shown is the one that the split goes by.
  claim if succeeds and result is some(limit) {
    limit.units == amounts.limit(db.limits, (id, user.id))
  }

  access.own_limit(db, access.viewer(db, user, id, :see))
}

// This takes an Edit so that a request that arrives late can't put back a limit that has since been
// lowered.
export mutation set(user: User, edit db: State, id: Text, change: Edit<Limit?>) -> Limit? {
  // The limit that the split goes by is the one that they sent.
  claim every was: Limit? {
    every sent: Limit {
      if succeeds and identical(change, Edit.of(was, some(sent))) {
        amounts.limit(db.limits, (id, user.id)) == sent.units
      }
    }
  }

  viewer = access.viewer(db, user, id, :set_limit)
  limit = change.over(access.own_limit(db, viewer))
    else fail calls.invalid("Enter an amount. Zero is fine.")
  db.limits.put(viewer.seat(), Private(user.id, limit))
  limit
}
