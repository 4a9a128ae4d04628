test "a price is split evenly, except that lower limits stop" {
  expect shares(9000, [5000, 5000, 5000]) == some([3000, 3000, 3000])
  expect shares(9000, [5000, 1000, 6000]) == some([4000, 1000, 4000])

  // The second limit is over an even share, and is only reached once the first has stopped.
  expect shares(9000, [1000, 3500, 9000]) == some([1000, 3500, 4500])
}

test "odd cents go to the first people who have room" {
  expect shares(1000, [400, 900, 500]) == some([334, 333, 333])
  expect shares(1001, [333, 500, 900]) == some([333, 334, 334])
  expect shares(1, [0, 700, 700]) == some([0, 1, 0])
}

test "limits that just cover the price are enough, and a cent less isn't" {
  expect shares(600, [100, 200, 300]) == some([100, 200, 300])
  expect shares(601, [100, 200, 300]) is none
  expect shares(1, []) is none
  expect shares(10_000_000, [0, 10_000_000]) == some([0, 10_000_000])
}

type SmallAmount = Int where 0 <= it <= 60

test "it agrees with passing a hat round for a cent at a time" (
  price: SmallAmount,
  small: List<SmallAmount>,
) {
  limits = small.map(limit => Cents(limit))
  var given = List<Cents>.filled(limits.size, 0), missing: Int = price
  for _ in 0..price {
    for i, limit in limits {
      if missing > 0 and given[i] < limit {
        given[i] += 1
        missing -= 1
      }
    }
  }

  expect shares(price, limits) == if missing == 0 { some(given) } else { none }
}
