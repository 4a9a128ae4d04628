// The colleagues that scenes begin with, and the requests that they send. screens.tests reads their
// pages, and inbox.tests their mail.
import calls { Edit, Seen }
import server/scenarios { TestClient }
import ../share/money { Currency, Limit, Money, Price }
import ./account { joined }
import ./card { Note }
import ./choosing
import ./collections { Details }
import ./gifts { Gift, Idea }
import ./group
import ./limits
import ./payments
import ./revisions { Revised }

// Ann organizes the collection `id`, for Priya. They joined in this order.
pub data Office { id: Text, ann: TestClient, bo: TestClient, cy: TestClient, di: TestClient }

// ## Where a scene can begin
// Each of these goes on from the one above it.

pub fn gathered(currency: Currency = :usd) -> Office {
  ann = joined("Ann")
  id = ann.send(Server.collections.start(Details { recipient: "Priya" }, currency))
  (bo, cy, di) = (newcomer(ann, id, "Bo"), newcomer(ann, id, "Cy"), newcomer(ann, id, "Di"))
  Office { id, ann, bo, cy, di }
}

// Ann's limit is 50, Bo's is 40 and Cy's is 10, which comes to 100. Di hasn't answered.
pub fn with_limits(currency: Currency = :usd) -> Office {
  team = gathered(currency: currency)
  set_limit(team.ann, team.id, 50)
  set_limit(team.bo, team.id, 40)
  set_limit(team.cy, team.id, 10)
  team
}

// The gifts are a mug for 30 and a teapot for 85.
pub fn with_shortlist(currency: Currency = :usd) -> Office {
  team = with_limits(currency: currency)
  _ = add_gift(team.ann, team.id, "Mug", 30)
  _ = add_gift(team.ann, team.id, "Teapot", 85)
  team
}

// Ann has chosen the teapot, so the shares are 37.50, 37.50 and 10.
pub fn with_teapot() -> Office {
  team = with_shortlist()
  choose(team.ann, team.id, "Teapot")
  team
}

// Bo and Cy have marked their shares.
pub fn with_two_paid() -> Office {
  team = with_teapot()
  for person in [team.bo, team.cy] { pay(person, team.id) }
  team
}

// ## Requests

pub fn invite_code(organizer: TestClient, id: Str) -> Text {
  organizer.send(Server.group.roster(id)).invite_code else panic("that isn't the organizer")
}

pub fn newcomer(organizer: TestClient, id: Str, name: Str) -> TestClient {
  person = joined(name)
  join(person, organizer, id)
  person
}

pub fn join(person: TestClient, organizer: TestClient, id: Str) {
  _ = person.send(Server.group.join(invite_code(organizer, id)))
}

pub fn set_limit(person: TestClient, id: Str, limit: Limit) {
  was = person.send(Server.limits.mine(id))
  _ = person.send(Server.limits.set(id, Edit.of(was, some(limit))))
}

pub fn add_gift(organizer: TestClient, id: Str, name: Str, price: Price) -> Gift {
  idea = Idea { name, price }
  Gift { id: organizer.send(Server.gifts.add(id, idea)), idea }
}

// Leaves out anyone who has no share.
pub fn shares(people: [TestClient], id: Str) -> List<Money> {
  people.filter_map(person => person.send(Server.payments.progress(id)).own_share?.amount)
}

pub fn choice_id(person: TestClient, id: Str) -> Text {
  person.send(Server.collections.overview(id)).choice?.id else panic("nothing is chosen")
}

pub fn pay(person: TestClient, id: Str) {
  person.send(Server.payments.set_paid(id, Seen.of(choice_id(person, id)), true))
}

pub fn unmark(person: TestClient, id: Str) {
  person.send(Server.payments.set_paid(id, Seen.of(choice_id(person, id)), false))
}

// The gift as it's listed now.
pub fn gift(person: TestClient, id: Str, name: Str) -> Gift {
  listed = person.send(Server.gifts.list(id)).first_where(it => it.gift.idea.name == name)
  listed?.gift else panic("not listed")
}

pub fn choose(organizer: TestClient, id: Str, name: Str) {
  organizer.send(Server.choosing.choose(id, Seen.of(gift(organizer, id, name))))
}

pub fn paid_so_far(people: [TestClient], id: Str) -> List<Money?> {
  people.map(person => person.send(Server.payments.progress(id)).paid_so_far)
}

pub fn undo(organizer: TestClient, id: Str) {
  organizer.send(Server.choosing.undo(id, choice_id(organizer, id)))
}

pub fn change_price(organizer: TestClient, id: Str, price: Price) {
  organizer.send(Server.choosing.change_price(id, Seen.of(choice_id(organizer, id)), price))
}

// An edit that was begun at this revision.
pub fn edit_at<T: Copy + Owned>(revision: Str, was: T, now: T) -> Edit<Revised<T>> {
  Edit.of(Revised { value: was, revision }, Revised { value: now, revision })
}

pub fn edit_details(organizer: TestClient, id: Str, details: Details) {
  was = organizer.send(Server.collections.overview(id))
  _ = organizer.send(
    Server.collections.update(id, edit_at(was.details_revision, was.details, details))
  )
}

pub fn set_how_to_pay(organizer: TestClient, id: Str, how_to_pay: Note) {
  was = organizer.send(Server.collections.overview(id)).details
  edit_details(organizer, id, Details { ..was, how_to_pay })
}

pub fn edit_gift(organizer: TestClient, id: Str, gift_id: Str, idea: Idea) {
  listed = organizer.send(Server.gifts.list(id))
  was = listed.first_where(it => it.gift.id == gift_id) else panic("not listed")
  _ = organizer.send(Server.gifts.update(id, gift_id, edit_at(was.revision, was.gift.idea, idea)))
}

pub fn sign(person: TestClient, id: Str, message: Note) {
  was = person.send(Server.card.open(id))
  _ = person.send(Server.card.sign(id, edit_at(was.own_revision, was.own_message, message)))
}

pub fn person_id(viewer: TestClient, id: Str, name: Str) -> Text {
  people = viewer.send(Server.group.roster(id)).people
  copy (people.first_where(person => person.name == name) else panic("not listed")).id
}
