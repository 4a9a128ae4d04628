// The colleagues that most scenes begin with.
import server/scenarios { TestClient }
import ./account { joined }
import ./collections { Details }
import ./group

// Ann organizes the collection `id`, for Priya.
pub data Office { id: Text, ann: TestClient, bo: TestClient, cy: TestClient }

pub fn gathered() -> Office {
  ann = joined("Ann")
  id = ann.send(Server.collections.start(Details { recipient: "Priya" }, :usd))
  Office { id, bo: newcomer(ann, id, "Bo"), cy: newcomer(ann, id, "Cy"), ann }
}

pub fn invite_code(organizer: TestClient, id: Str) -> Text {
  organizer.send(Server.group.roster(id)).invite_code else panic("that isn't the organizer")
}

pub fn newcomer(organizer: TestClient, id: Str, name: Str) -> TestClient {
  person = joined(name)
  _ = person.send(Server.group.join(invite_code(organizer, id)))
  person
}
