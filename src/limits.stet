// A contributor's own limit.
import calls { Edit }
import server/backend { Tx, User }
import server/private_rows { Private }
import ../share/money { Limit }
import ./access
import ./amounts
import ./decisions
import ./ledger
import ./state { Seat, State }

export query mine(user: User, db: State, id: Text) -> Limit? {
  // The page takes none to mean that they have nothing to pay.
  claim succeeds == access.belongs(db, user, id)
  claim if succeeds {
    (result is not none) == (db.limits.row((id, user.id))?.owner == user.id)
  }

  // The limit that they're shown is the one that the split goes by.
  claim if succeeds and result is some(limit) {
    limit.units == amounts.limit(db.limits, (id, user.id))
  }

  ledger.own_limit(db, access.viewer(db, user, id, :see))
}

export mutation set(
  user: User,
  edit db: State,
  edit tx: Tx,
  id: Text,
  change: Edit<Limit?>,
  follows: Text? = none,
) -> Limit? {
  // The limit that the split goes by is the one that they sent.
  claim every was: Limit? {
    every sent: Limit {
      if succeeds and identical(change, Edit.of(was, some(sent))) {
        amounts.limit(db.limits, (id, user.id)) == sent.units
      }
    }
  }

  // Until a gift is chosen, a contributor whose page is up to date can name any limit.
  spec is_open = access.belongs(old db, user, id) and (old db.collections).row(id)?.choice is none
  spec is_current = decisions.is_up_to_date(old db, user, id, follows)
  spec has_limit = (old db.limits).row((id, user.id))?.owner == user.id
  claim every was: Limit? {
    every sent: Limit {
      if is_open
          and is_current
          and identical(change, Edit.of(was, some(sent)))
          and (was is not none) == has_limit
          and (was is none or was?.units == amounts.limit(old db.limits, (id, user.id))) {
        succeeds
      }
    }
  }

  // It doesn't touch their limit in another collection.
  claim every seat: Seat {
    seat == (id, user.id) or identical(db.limits.row(seat), (old db.limits).row(seat))
  }

  viewer = access.viewer(db, user, id, :set_limit)
  limit = change.over(ledger.own_limit(db, viewer))
    else fail calls.invalid("Enter an amount. Zero is fine.")
  decisions.record(edit db, edit tx, viewer, follows)
  db.limits.put(viewer.seat(), Private(user.id, limit))
  limit
}
