// The colleagues that most scenes begin with.
import calls { Edit }
import server/scenarios { TestClient }
import ../share/money { Limit }
import ./account { joined }
import ./collections { Details }
import ./group
import ./limits

// Ann organizes the collection `id`, for Priya.
pub data Office { id: Text, ann: TestClient, bo: TestClient, cy: TestClient }

pub fn gathered() -> Office {
  ann = joined("Ann")
  id = ann.send(Server.collections.start(Details { recipient: "Priya" }, :usd))
  Office { id, bo: newcomer(ann, id, "Bo"), cy: newcomer(ann, id, "Cy"), ann }
}

pub fn invite_code(organizer: TestClient, id: Str) -> Text {
  organizer.send(Server.group.roster(id)).invite_code else panic("that isn't the organizer")
}

pub fn newcomer(organizer: TestClient, id: Str, name: Str) -> TestClient {
  person = joined(name)
  _ = person.send(Server.group.join(invite_code(organizer, id)))
  person
}

pub fn set_limit(person: TestClient, id: Str, limit: Limit) {
  was = person.send(Server.limits.mine(id))
  _ = person.send(Server.limits.set(id, Edit.of(was, some(limit))))
}
