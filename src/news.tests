import server/scenarios { checkpoint, kill, now, set_peer, start, wait }
import ./collections
import ./inbox { Email }
import ./main { play }
import ./office { Office }

test "those with a share are told of a choice and its undoing, with no amounts" with scenarios {
  play(() => {
    Office { id, ann, .. } = office.with_shortlist()
    since = checkpoint()
    office.choose(ann, id, "Teapot")
    expect inbox.recipients(since) == ["Bo", "Cy"]
    chosen = inbox.emails(since, "Bo")[0]
    expect chosen.subject == "A gift has been chosen"
    expect chosen.lines == [
      "Ann chose “Teapot” for Priya. Your share is here:",
      "",
      "https://app.example/collections/{id}",
    ]

    office.undo(ann, id)
    expect inbox.recipients(since) == ["Bo", "Bo", "Cy", "Cy"]
    undone = inbox.emails(since, "Bo")[1]
    expect undone.subject == "Please hold off paying"
    expect undone.lines == [
      "Ann is choosing again for Priya, so there's nothing to pay yet.",
      "",
      "https://app.example/collections/{id}",
    ]
  })
}

// Undoes the choice if there is one, and otherwise chooses the teapot.
fn change_mind(team: Office) {
  Office { id, ann, .. } = team
  is_chosen = ann.send(Server.collections.overview(id)).choice is not none
  if is_chosen { office.undo(ann, id) } else { office.choose(ann, id, "Teapot") }
}

test "an organizer who keeps choosing and undoing doesn't flood anyone's inbox" with scenarios {
  play(() => {
    (team, since) = (office.with_shortlist(), checkpoint())
    office.choose(team.ann, team.id, "Teapot")
    for _ in 0..40 {
      wait(1s)
      change_mind(team)
    }

    wait(20s)
    expect inbox.emails(since, "Bo").size == 6
  })
}

test "however the organizer wavers, the emails are few, and the last one is true" with scenarios {
  (changes, pause, relay_is_down) = (each(1, 6, 15), each(0s, 2s, 5m), each(false, true))
  play(() => {
    (team, since) = (office.with_shortlist(), checkpoint())
    office.choose(team.ann, team.id, "Teapot")
    if relay_is_down { set_peer("smtp", :down, optional: true) }
    for _ in 0..changes {
      wait(pause)
      change_mind(team)
    }

    set_peer("smtp", :ok)
    wait(75m)

    // There may be six at once, and one more for each hour that passes.
    news = inbox.emails(since, "Bo")
    for sent_before, email in news {
      expect sent_before < 6 + (email.at - news[0].at + 1m.ms()) / 1h.ms()
    }

    is_chosen = changes % 2 == 0
    expect news.last()?.subject
      == if is_chosen { "A gift has been chosen" } else { "Please hold off paying" }
  })
}

// ## A slow relay

// A scene lists each email as it's handed over, so this works out when the relay took it. It has
// each time that the relay's delay was set, and that delay.
data Relay { delays: List<(Int, Duration)> = [] }

fn Relay.set_delay(edit self, delay: Duration) {
  set_peer("smtp", if delay == 0s { :ok } else { :slow(delay) }, optional: true)
  @delays.push((now(), delay))
}

fn Relay.last_taken(self, emails: [Email]) -> Text? {
  in_order = emails.sorted_by(email => {
    email.at + (@delays.last_where(it => it.0 <= email.at)?.1 else 0s).ms()
  })

  in_order.last()?.subject
}

test "an email that the relay is slow to take doesn't arrive after later news" with scenarios {
  ends_chosen = each(true, false)
  play(() => {
    team = office.with_teapot()
    if not ends_chosen { change_mind(team) }
    wait(20s)
    since = checkpoint()
    var relay = Relay {}
    relay.set_delay(10s)
    change_mind(team)
    wait(4s)
    relay.set_delay(0s)
    change_mind(team)
    wait(20s)
    expect inbox.emails(since, "Bo").size == 2
    expect relay.last_taken(inbox.emails(since, "Bo"))
      == if ends_chosen { "A gift has been chosen" } else { "Please hold off paying" }
  })
}

table Change | subject: Str {
  choose     | "A gift has been chosen"
  new_price  | "The gift's price has changed"
  undo       | "Please hold off paying"
}

// The last of these is over the allowance.
const waverings: List<List<Change>> = [
  [:undo, :choose],
  [:new_price, :undo],
  [:undo, :choose, :new_price],
  [:undo, :choose, :undo],
  [:new_price, :undo, :choose, :undo, :choose, :new_price, :undo],
]

// The relay's delay for each change in turn, and whether the server is killed before the last.
// After that it can only wait a while for an answer that it will never hear.
const troubles: List<(List<Duration>, Bool)> = [
  ([10s, 0s], false),
  ([30s, 15s, 0s], false),
  ([0s, 5m, 1s], false),
  ([10s, 0s], true),
  ([1s, 10s, 0s], true),
]

test "however slow the relay is, the last news that it takes for each person is true"
    with scenarios {
  (changes, (delays, is_killed), pause) = (each(waverings), each(troubles), each(1s, 4s))
  play(() => {
    (team, since) = (office.with_shortlist(), checkpoint())
    office.choose(team.ann, team.id, "Teapot")
    var relay = Relay {}
    for at, change in changes {
      wait(pause)
      relay.set_delay(delays[at % delays.size])
      if is_killed and at == changes.size - 1 {
        kill()
        start([])
      }

      if change is :new_price {
        office.change_price(team.ann, team.id, if at == 0 { 80 } else { 90 })
      } else {
        change_mind(team)
      }
    }

    wait(3h)
    for name in ["Bo", "Cy"] {
      expect relay.last_taken(inbox.emails(since, name)) == changes.last()?.subject
    }
  })
}

test "one person's slow email holds up nobody else's, and a deleted collection sends no more"
    with scenarios {
  play(() => {
    team = office.with_teapot()
    wait(20s)
    since = checkpoint()
    set_peer("smtp", :slow(1m))
    change_mind(team)
    wait(4s)
    set_peer("smtp", :ok)
    office.set_limit(team.di, team.id, 5)
    change_mind(team)
    wait(1s)
    expect inbox.subjects(since, "Di") == ["A gift has been chosen"]

    change_mind(team)
    team.ann.send(Server.collections.delete(team.id))
    wait(1h)
    expect inbox.subjects(since, "Bo") == ["Please hold off paying"]
  })
}
