// What the claims mean by a limit and a collection's total. This is worked out from the saved rows,
// with no help from access.stet, so that a slip there can't change its claims too. None of it runs.
import server/private_rows
import ../share/split { Cents }
import ./state { Limits, Seat }

// Everyone who has named a limit in this collection, once each and in order, and nobody else.
pub spec fn answered(limits: Limits, id: Str) -> List<Seat> {
  claim every seat: Seat {
    result.has(seat) == (seat.0 == id and limits.row(seat) is not none)
  }

  claim result.strictly_sorted((a, b) => a < b)

  limits.entries().map(entry => entry.0).filter(seat => seat.0 == id)
}

pub spec fn limit(limits: Limits, seat: Seat) -> Cents {
  stored = limits.row(seat) else return 0
  stored.read(private_rows.read_as(stored.owner))?.units else 0
}

pub spec fn total(limits: Limits, id: Str) -> Int {
  answered(limits, id).sum(seat => Int(limit(limits, seat)))
}
