// Splits a price as evenly as people's limits allow.
//
// Picture each limit as a glass of that height, and pour the price in. It rises to the same level
// in every glass, except that the short ones fill up and stop.

const max_cents = 10_000_000

pub type Cents = Int where 0 <= it <= max_cents

pub fn can_afford(price: Cents, limits: [Cents]) -> Bool {
  price <= limits.sum(limit => Int(limit))
}

// Returns a share for each limit, or none if the limits don't cover the price. Odd cents go to the
// first people who have room, so getting one says nothing about whose limit is highest.
pub fn shares(price: Cents, limits: [Cents]) -> List<Cents>? {
  claim (result is none) == (limits.sum(limit => Int(limit)) < price)
  claim if result is some(asked) { is_fair(price, limits, asked) }

  if not can_afford(price, limits) { return none }
  level = highest_level(price, limits)
  var asked = List<Cents>(), odd_cents = price - raised_at(level, limits)
  for at, limit in limits {
    invariant asked.sum(share => Int(share)) + odd_cents + held(level, limits[at..]) == price
    invariant 0 <= odd_cents <= held(level + 1, limits[at..]) - held(level, limits[at..])
    invariant every i in 0..at {
      min(limits[i], level) <= asked[i] <= min(limits[i], level + 1)
    }

    if limit > level and odd_cents > 0 {
      asked.push(level + 1)
      odd_cents -= 1
    } else {
      asked.push(min(limit, level))
    }
  }

  asked
}

// The shares add up to the price, nobody is over their limit, and nobody pays over a cent more than
// someone who still has room.
spec fn is_fair(price: Cents, limits: [Cents], asked: [Cents]) -> Bool {
  asked.size == limits.size
    and asked.sum(share => Int(share)) == price
    and (every i in 0..asked.size { asked[i] <= limits[i] })
    and (every i in 0..asked.size {
      every j in 0..asked.size { asked[i] == limits[i] or asked[j] <= asked[i] + 1 }
    })
}

// What's raised if everyone pays `level`, or their limit if that's less.
fn raised_at(level: Int, limits: [Cents]) -> Int {
  claim result == held(level, limits)

  limits.sum(limit => min(Int(limit), level))
}

// The same for proofs, in which a sum can't overflow.
spec fn held(level: Int, limits: [Cents]) -> Int { limits.sum(limit => min(Int(limit), level)) }

// The highest level that raises no more than the price.
fn highest_level(price: Cents, limits: [Cents]) -> Cents {
  claim held(result, limits) <= price
  claim result == max_cents or held(result + 1, limits) > price

  var low: Int = 0, high: Int = max_cents + 1
  while high - low > 1 {
    middle = (low + high) / 2
    if raised_at(middle, limits) <= price { low = middle } else { high = middle }
  }

  low
}
