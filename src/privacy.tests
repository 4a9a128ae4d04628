import server/scenarios { served_routes }
import ./main { play }

data Exemption { routes: List<Text>, reason: Text } where not reason.is_blank()

// Each route is named in full, so that no new one is let off with it.
const exemptions: List<Exemption> = [
  Exemption {
    routes: ["collections.mine", "group.roster"],
    reason: "They use a port, and only pass on the replies of collections.summaries_for and group.roster_for, which are covered.",
  },
  Exemption {
    routes: [
      "account.my_name", "account.is_staff", "account.is_admin", "account.join", "account.sign_in",
      "account.change_password", "reset.send_link", "reset.set_password", "people.list",
      "people.invite", "people.withdraw", "people.set_role", "people.set_disabled",
      "POST /_calls/session", "POST /_calls/sign_out",
    ],
    reason: "They use only accounts and names, and nothing of a collection's.",
  },
  Exemption {
    routes: ["GET /*", "POST /_calls/live"],
    reason: "They draw the page and keep it up to date, by calling the queries as its user.",
  },
  Exemption { routes: ["GET /assets/*", "GET /healthz"], reason: "They send no saved data." },
]

// An export goes by its function's name, and any other route by its method and path.
fn name_of(method: Str, path: Str) -> Text {
  if path.strip_prefix("/_calls/") is some(rest) and rest.has('/') { return rest.replace("/", ".") }
  "{method} {path}"
}

fn covered() -> List<Text> {
  Query.all.map(it => Text(it.function)) + Mutation.all.map(it => Text(it.function))
}

test "every route is in the proofs of privacy, or is exempted with a reason" with scenarios {
  play(() => {
    routes = served_routes().map(((method, path)) => name_of(method, path))
    listed = covered() + exemptions.flat_map(exemption => exemption.routes)
    expect routes.filter(route => not listed.has(route)) == []

    // An exemption that outlived its route would let off the next one to have that name.
    for exemption in exemptions {
      expect exemption.routes.filter(it => not routes.has(it)) == []
    }
  })
}

const proofs: [u8] = embed "privacy.stet"

// The compiler makes sure that each row has a case, but not that the case calls the right function.
test "the proofs call each function that their rows name" {
  expect covered().filter(function => not proofs.contains("{function}(")) == []
}
