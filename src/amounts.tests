// Takes generated steps on the real server and on a plain model, and compares what everyone is
// told. The proofs stop at the exports, so this also covers signing in, the wire and a restart.
import calls { Seen }
import server/scenarios { TestClient, kill, move_clock, start }
import ../share/money { Money }
import ./account { joined, signed_in }
import ./choosing
import ./collections { Details }
import ./gifts { ListedGift }
import ./group
import ./ledger { Quote, ShareRange }
import ./limits
import ./main { play }
import ./office
import ./payments { Difference }
import ./people { disable }
import ./reminders

// These are in the order that they made their accounts. Bo is the organizer.
type Person = ann | bo | cy | di
type Colleague = Person where it is not :bo

// With amounts of a few cents, ties, odd cents and exact fits come up often.
type FewCents = Int where 0 <= it <= 7
type SmallPrice = Int where 1 <= it <= 16

table Present | cents: Int {
  pen         | 5
  mug         | 11
  lamp        | 14
}

type Step =
  | set_limit(Person, FewCents)
  | choose(Present)
  | change_price(SmallPrice)
  | undo
  | mark(Person, is_paid: Bool)
  | correct_record(Person, FewCents)
  | erase_record(Person)
  | leave_and_return(Person)
  | remove_and_return(Person)
  | set_disabled(Colleague, is_disabled: Bool)
  | remind(Person)
  | half_a_day
  | crash

type Steps = List<Step> where it.size <= 12

data Model {
  limits: List<Int?>,
  paid: List<Bool>,
  disabled: List<Bool>,
  chosen: Present? = none,
  splits: Int = 0,  // one for each choice, and for each new price
  prices: List<Int> = Present.all.map(it => it.cents),
  records: List<Money?> = List.filled(4, none),
  records_before_marks: List<Money?> = List.filled(4, none),
  as_joined: List<Person> = [:bo, :di, :cy, :ann],
  hours_until_reminder: Int = 0,
}

fn Model.is_signed_out(self, step: Step) -> Bool {
  step is :set_limit(person, _)
      | :mark(person, _)
      | :correct_record(person, _)
      | :erase_record(person)
      | :leave_and_return(person)
      | :remind(person)
    and @disabled[Int(person)]
}

// Returns whether the step is allowed.
fn Model.follow(edit self, step: Step) -> Bool {
  if @is_signed_out(step) { return false }
  match step {
    :change_price(cents) if @chosen is some(present) and @price(present) == cents => {}
    :choose(_) | :change_price(_)
      if Person.all.any(it => @disabled[Int(it)] and @limits[Int(it)] is not none) => return false
    :change_price(cents) if @chosen is some(present) and @pass_the_hat(cents) is not none => {
      @prices[Int(present)] = cents
      @splits += 1
      @paid.fill(false)
    }
    :set_limit(person, cents) if @chosen is none => @limits[Int(person)] = Int(cents)
    :choose(present) if @chosen is none and @pass_the_hat(@price(present)) is not none => {
      @chosen = present
      @splits += 1
    }
    :undo if @chosen is not none => {
      @chosen = none
      @paid.fill(false)
    }
    :mark(person, is_paid) if @owed_by(person) is not none => @mark(person, is_paid)
    :correct_record(person, cents) if @may_correct(person) => {
      @records[Int(person)] = Money.units(cents)
      @paid[Int(person)] = false
    }
    :erase_record(person) => {
      @records[Int(person)] = none
      @paid[Int(person)] = false
    }
    :leave_and_return(person) | :remove_and_return(person) if @may_go(person) => {
      @limits[Int(person)] = none
      @records[Int(person)] = none
      @disabled[Int(person)] = false  // They're enabled so that they can return.
      @as_joined = @as_joined.filter(it => it != person) + [person]
    }
    :set_disabled(person, is_disabled) => @disabled[Int(person)] = is_disabled
    :remind(:bo) if @hours_until_reminder <= 0 => {
      if not @waiting_for().is_empty() { @hours_until_reminder = 24 }
    }
    :half_a_day => @hours_until_reminder -= 12
    :crash => {}
    else => return false
  }

  true
}

fn Model.may_correct(self, person: Person) -> Bool {
  @splits > 0 and @limits[Int(person)] is not none
}

// Someone who is disabled can't ask to leave, so only a removal takes a record with it.
fn Model.may_go(self, person: Person) -> Bool {
  person is not :bo
    and @owed_by(person) is none
    and (@records[Int(person)] is none or @disabled[Int(person)])
}

fn Model.mark(edit self, person: Person, is_paid: Bool) {
  at = Int(person)
  if @paid[at] == is_paid { return }
  @paid[at] = is_paid
  if is_paid {
    @records_before_marks[at] = @records[at]
    @records[at] = @owed_by(person)
  } else {
    @records[at] = @records_before_marks[at]
  }
}

fn Model.waiting_for(self) -> List<Text> {
  late = @as_joined.filter(person => if @chosen is none {
    @limits[Int(person)] is none
  } else {
    @owed_by(person) is not none and not @paid[Int(person)]
  })

  late.filter(it => it is not :bo and not @disabled[Int(it)]).map(it => Text(it.name))
}

fn Model.price(self, present: Present) -> Int { @prices[Int(present)] }

// Everyone who has room gives a cent in turn, until the price is met.
fn Model.pass_the_hat(self, price: Int) -> List<Int>? {
  var given = List.filled(@limits.size, 0)
  for _ in 0..price {
    for at, most in @limits {
      if given.sum() < price and given[at] < (most else 0) { given[at] += 1 }
    }
  }

  if given.sum() == price { given } else { none }
}

fn Model.quote(self, person: Person, present: Present) -> Quote {
  if @pass_the_hat(@price(present)) is none { return :out_of_reach }
  limit = @limits[Int(person)] else return :affordable(none)
  low = min(@price(present) / @limits.count(it => it is not none), limit)
  :affordable(ShareRange { low: Money.units(low), high: Money.units(min(limit, @price(present))) })
}

fn Model.owed_by(self, person: Person) -> Money? {
  given = try @pass_the_hat(@price(try @chosen))
  @limits[Int(person)].map(_ => Money.units(given[Int(person)]))
}

fn Model.difference(self, person: Person) -> Difference? {
  if @paid[Int(person)] { return none }
  gap = (try @owed_by(person)) - (try @records[Int(person)])
  if gap == 0 { :even } else if gap > 0 { :to_pay(gap) } else { :to_get_back(-gap) }
}

data Scene { id: Text, clients: List<TestClient>, reminded: List<Text> = [] }

// Everyone also has a large limit in an earlier collection and in a later one.
fn set_up(first_limits: [FewCents]) -> Scene {
  clients = Person.all.map(person => joined(person.name))
  organizer = clients[Int(Person.bo)]
  ids = ["Omar", "Priya", "Quinn"].map(recipient => {
    organizer.send(Server.collections.start(Details { recipient }, :usd))
  })

  for id in ids {
    for at, client in reverse clients {
      office.join(client, organizer, id)
      office.set_limit(client, id, if id == ids[1] { Money.units(first_limits[at]) } else { 500 })
    }
  }

  for present in Present.all {
    _ = office.add_gift(organizer, ids[1], present.name, Money.units(present.cents))
  }

  Scene { id: ids[1], clients }
}

// In the order of `Present`, whatever their prices are now.
fn Scene.presents(self, client: TestClient) -> List<ListedGift> {
  listed = client.send(Server.gifts.list(@id))
  Present.all.flat_map(present => listed.filter(it => it.gift.idea.name == present.name))
}

fn Scene.set_disabled(edit self, person: Person, is_disabled: Bool) {
  disable(person.name, is_disabled: is_disabled)
  if not is_disabled { @clients[Int(person)] = signed_in(person.name) }
}

fn Scene.send(edit self, step: Step) {
  organizer = @clients[Int(Person.bo)]
  choice_id = organizer.send(Server.collections.overview(@id)).choice?.id else "none"
  match step {
    :set_limit(person, cents) => office.set_limit(@clients[Int(person)], @id, Money.units(cents))
    :choose(present) => office.choose(organizer, @id, present.name)
    :change_price(cents) =>
      organizer.send(Server.choosing.change_price(@id, Seen.of(choice_id), Money.units(cents)))
    :undo => organizer.send(Server.choosing.undo(@id, choice_id))
    :mark(person, is_paid) =>
      @clients[Int(person)].send(Server.payments.set_paid(@id, Seen.of(choice_id), is_paid))
    :correct_record(person, cents) =>
      @clients[Int(person)].send(Server.payments.correct_record(@id, Money.units(cents)))
    :erase_record(person) => @clients[Int(person)].send(Server.payments.erase_record(@id))
    :leave_and_return(person) => @clients[Int(person)].send(Server.group.leave(@id))
    :remove_and_return(person) => {
      person_id = office.person_id(organizer, @id, person.name)
      organizer.send(Server.group.remove(@id, person_id, will_refund: true))
    }
    :set_disabled(person, is_disabled) => @set_disabled(person, is_disabled)
    :remind(person) => @reminded = @clients[Int(person)].send(Server.reminders.send(@id))
    :half_a_day => move_clock(12h)
    :crash => {
      kill()
      start([])
    }
  }

  if step is :leave_and_return(person) | :remove_and_return(person) {
    @set_disabled(person, false)
    office.join(@clients[Int(person)], organizer, @id)
  }
}

fn Scene.compare(self, model: Model, person: Person) {
  (client, has_paid) = (@clients[Int(person)], model.paid[Int(person)])
  expect client.send(Server.limits.mine(@id))?.units == model.limits[Int(person)]
  presents = @presents(client)
  expect presents.map(it => it.gift.idea.price.units) == model.prices
  quotes = presents.map(it => it.quote)
  expect quotes == Present.all.map(present => model.quote(person, present))

  progress = client.send(Server.payments.progress(@id))
  expect progress.own_share?.amount == model.owed_by(person)
  if progress.own_share is some(share) and model.chosen is some(present) {
    expect quotes[Int(present)] is :affordable(some(range))
      and range.low <= share.amount <= range.high
  }

  expect (progress.own_share?.is_paid == true) == has_paid
  expect progress.paid_so_far == model.records[Int(person)]
  expect progress.may_correct == model.may_correct(person)
  expect progress.paid_count == model.paid.count(it => it)
  expect progress.share_count == model.limits.count(it => it is not none)

  for listed in client.send(Server.group.roster(@id)).people {
    at = Int(Person.from_name(listed.name) else panic("a stranger"))
    paid_earlier = model.records[at] is not none and not model.paid[at]
    expect listed.paid_earlier == if person is :bo { paid_earlier } else { none }
  }

  summary = client.send(Server.collections.mine())[1]
  has_notice = model.owed_by(person) is not none and not has_paid and model.splits > 1
  expect summary.has_notice == has_notice and (progress.own_share?.has_notice == true) == has_notice

  standing = summary.standing
  expect progress.own_share?.difference == model.difference(person)
  if model.difference(person) is some(difference) {
    expect standing == :settles(difference)
  } else if model.owed_by(person) is some(amount) and not has_paid {
    expect standing == :owes(amount)
  } else {
    expect standing is not :owes(_) | :settles(_)
  }
}

fn play_both(first_limits: [FewCents], steps: [Step]) {
  play(() => {
    var scene = set_up(first_limits)
    var model = Model {
      limits: first_limits.map(it => some(Int(it))),
      paid: List.filled(4, false),
      disabled: List.filled(4, false),
    }

    for step in steps {
      if model.follow(step) {
        scene.send(step)
        if step is :remind(_) { expect scene.reminded == model.waiting_for() }
      } else if model.is_signed_out(step) {
        expect scene.send(step) fails e and e.kind is :signed_out
      } else {
        expect scene.send(step) fails e and e.kind is :invalid | :forbidden
      }

      for person in Person.all.filter(it => not model.disabled[Int(it)]) {
        scene.compare(model, person)
      }
    }
  })
}

test "the server agrees with passing a hat round" (first_limits: [FewCents; 4], steps: Steps)
    with scenarios {
  set_time_limit(5m)
  play_both(first_limits, steps)
}

// Generated steps seldom get this far by themselves.
test "it also agrees once people have paid and the price has changed" (steps: Steps)
    with scenarios {
  set_time_limit(5m)
  paying: List<Step> = [
    :choose(:mug), :mark(:ann, true), :mark(:cy, true), :change_price(14), :mark(:ann, true),
    :mark(:di, true),
  ]
  play_both([7, 7, 0, 2], paying + steps)
}

test "records follow marks, prices and undos, and go with a disabled account" with scenarios {
  play_both(
    [7, 7, 0, 2],
    [
      :choose(:mug), :mark(:ann, true), :mark(:di, true), :change_price(11), :change_price(16),
      :mark(:ann, true), :change_price(3), :mark(:ann, true), :mark(:ann, false),
      :erase_record(:ann), :set_disabled(:di, true), :change_price(5), :change_price(3),
      :remove_and_return(:di), :undo, :change_price(5), :remove_and_return(:di), :set_limit(:di, 1),
      :choose(:mug),
    ],
  )
}

test "a correction takes the place of a mark or a record, from the first choice on" with scenarios {
  play_both(
    [7, 7, 0, 2],
    [
      :correct_record(:ann, 3), :choose(:mug), :mark(:ann, true), :correct_record(:ann, 7),
      :mark(:ann, true), :mark(:ann, false), :undo, :crash, :correct_record(:cy, 0),
      :leave_and_return(:cy), :leave_and_return(:di), :correct_record(:di, 1), :set_limit(:di, 2),
      :correct_record(:di, 5), :choose(:pen),
    ],
  )
}

test "a choice that's paid and undone is split afresh the next time" with scenarios {
  play_both(
    [7, 7, 0, 2],
    [
      :choose(:mug), :mark(:cy, true), :undo, :remove_and_return(:di), :crash, :mark(:cy, false),
      :undo, :leave_and_return(:cy), :remove_and_return(:di), :set_limit(:ann, 6), :choose(:lamp),
      :set_limit(:cy, 1), :choose(:lamp), :mark(:di, true), :leave_and_return(:di),
      :set_limit(:di, 7),
    ],
  )
}

test "a disabled account's limit blocks a choice, and disabling changes no amount" with scenarios {
  play_both(
    [7, 7, 0, 2],
    [
      :set_disabled(:cy, true), :choose(:mug), :crash, :choose(:mug), :set_disabled(:cy, false),
      :choose(:mug), :mark(:di, true), :set_disabled(:di, true), :mark(:di, false), :undo,
      :set_disabled(:di, false),
    ],
  )
}

test "reminders follow limits, marks and the order of joining, a day apart" with scenarios {
  play_both(
    [7, 7, 0, 2],
    [
      :remind(:bo), :leave_and_return(:ann), :leave_and_return(:di), :remind(:ann), :remind(:bo),
      :set_limit(:ann, 7), :set_limit(:di, 2), :choose(:mug), :half_a_day, :crash, :remind(:bo),
      :half_a_day, :mark(:ann, true), :remind(:bo), :change_price(14), :half_a_day, :half_a_day,
      :set_disabled(:cy, true), :remind(:bo), :undo, :remind(:bo),
    ],
  )
}
