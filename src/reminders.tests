import tasks
import test_tabs { BrowserTab, css }
import server/scenarios {
  Checkpoint, TestClient, becomes_true, checkpoint, kill, move_clock, set_peer, start, stored_rows,
  wait,
}
import ../share/money { Limit, Price }
import ./account { joined, signed_in }
import ./collections { Details }
import ./group
import ./inbox
import ./main { play }
import ./office { Office }
import ./people { disable }
import ./reminders

// The shortlist, with one more who hasn't answered: Ed, who joined after Di.
fn with_ed() -> Office {
  team = office.with_shortlist()
  _ = office.newcomer(team.ann, team.id, "Ed")
  team
}

fn remind(team: Office) -> List<Text> { team.ann.send(Server.reminders.send(team.id)) }

fn reminded(since: Checkpoint) -> List<Text> { inbox.recipients(since, subject: "A reminder") }

test "only the organizer reminds those who haven't named a limit" with scenarios {
  play(() => {
    (team, stranger) = (with_ed(), joined("Mal"))
    (reminding, since) = (Server.reminders.send(team.id), checkpoint())
    expect team.bo.send(reminding) fails e and e.kind is :forbidden
    for person in [stranger, signed_in("admin")] {
      expect person.send(reminding) fails e and e.kind is :not_found
    }

    expect remind(team) == ["Di", "Ed"]
    expect reminded(since) == ["Di", "Ed"] and inbox.recipients(since).size == 2
    for name in ["Di", "Ed"] {
      email = inbox.emails(since, name)[0]
      expect email.subject == "A reminder to name your limit"
      expect email.lines == [
        "Ann is organizing a gift for Priya. Please name your limit, which is the most you'd like to pay. Zero is fine:",
        "",
        "https://app.example/collections/{team.id}",
      ]
    }
  })
}

test "once a gift is chosen, a reminder goes to unmarked shares, and changes none" with scenarios {
  play(() => {
    team = with_ed()
    office.choose(team.ann, team.id, "Teapot")
    office.pay(team.cy, team.id)
    tables = ["limits", "payments", "paid_earlier", "contributors"]
    (before, since) = (tables.map(name => stored_rows(name)), checkpoint())
    expect remind(team) == ["Bo"]
    expect reminded(since) == ["Bo"]
    expect tables.map(name => stored_rows(name)) == before
    expect office.shares([team.ann, team.bo, team.cy], team.id) == [37.50, 37.50, 10]

    email = inbox.emails(since, "Bo").filter(it => it.subject.starts_with("A reminder"))[0]
    expect email.subject == "A reminder to check your share"
    expect email.lines == [
      "Ann is collecting for Priya's gift. Please check your share, and mark it:",
      "",
      "https://app.example/collections/{team.id}",
    ]
  })
}

// Sets the server's clock to that long after `first`.
fn go_to(first: Checkpoint, later: Duration) {
  move_clock(later - Duration.from_ms(checkpoint().at - first.at))
}

test "a collection sends one reminder in 24 hours, across a choice and a restart" with scenarios {
  play(() => {
    team = with_ed()
    other = team.ann.send(Server.collections.start(Details { recipient: "Omar" }, :usd))
    office.join(team.bo, team.ann, other)
    expect remind(team) == ["Di", "Ed"]
    monday = checkpoint()
    expect remind(team) fails e
      and e.message == "You can send one reminder in 24 hours. The next can go in 24 hours."
    wait(20s)
    office.choose(team.ann, team.id, "Teapot")
    kill()
    start([])

    go_to(monday, 21h + 55m)
    expect remind(team) fails e and e.message.ends_with("can go in 2 hours and 5 minutes.")
    go_to(monday, 23h + 59m)
    expect remind(team) fails e and e.message.ends_with("can go in 1 minute.")
    expect team.ann.send(Server.reminders.send(other)) == ["Bo"]
    go_to(monday, 24h - 1s)
    expect remind(team) fails e and e.message.ends_with("can go in 1 minute.")
    go_to(monday, 24h)
    expect remind(team) == ["Bo", "Cy"]
    expect remind(team) fails e and e.message.ends_with("can go in 24 hours.")
  })
}

test "of reminders that are sent at the same time, one goes" with scenarios {
  play(() => {
    team = with_ed()
    since = checkpoint()
    simulate(only: [], () => {
      replies = tasks.map_index(3, _ => remind(team) catch e { [e.message] })
      expect replies.count(it => it == ["Di", "Ed"]) == 1
      expect replies.count(it => it[0].starts_with("You can send one reminder")) == 2
      expect reminded(since) == ["Di", "Ed"]
    })
  })
}

test "finding nobody to remind doesn't count as a reminder" with scenarios {
  play(() => {
    (team, since) = (with_ed(), checkpoint())
    office.choose(team.ann, team.id, "Teapot")
    for person in [team.bo, team.cy] { office.pay(person, team.id) }
    expect remind(team) == [] and reminded(since) == []
    office.unmark(team.bo, team.id)
    expect remind(team) == ["Bo"] and reminded(since) == ["Bo"]

    office.pay(team.bo, team.id)
    expect remind(team) fails e and e.kind is :invalid
  })
}

// At 91 Cy has nothing more to pay, at 27 he has 1 to get back, and with a limit of 0 he never
// pays.
test "who is reminded doesn't show whose share is zero, covered or due a refund" with scenarios {
  cases: List<(Limit, Price)> = [(10, 91), (10, 27), (0, 80)]
  (limit, price) = each(cases)
  play(() => {
    (team, since) = (with_ed(), checkpoint())
    office.set_limit(team.cy, team.id, limit)
    office.choose(team.ann, team.id, "Teapot")
    if limit > 0 { office.pay(team.cy, team.id) }
    office.change_price(team.ann, team.id, price)
    expect remind(team) == ["Bo", "Cy"] and reminded(since) == ["Bo", "Cy"]
  })
}

// ## Reminders that are held up

// Mail is down from before the reminder until after a restart. Returns who then gets one.
fn hold_up(team: Office, meanwhile: fn()) -> List<Text> {
  wait(20s)
  set_peer("smtp", :down)
  expect remind(team).size == 2
  wait(20s)
  meanwhile()
  kill()
  start([])
  since = checkpoint()
  set_peer("smtp", :ok)
  wait(15m)
  reminded(since)
}

type Answer = nothing_yet | names_limit | leaves | is_disabled | gift_is_chosen | deleted

test "a held-up reminder to name a limit is dropped if that no longer applies" with scenarios {
  answer = each(Answer.all)
  play(() => {
    team = with_ed()
    names = hold_up(team, () => match answer {
      :nothing_yet => {}
      :names_limit => office.set_limit(team.di, team.id, 5)
      :leaves => team.di.send(Server.group.leave(team.id))
      :is_disabled => disable("Di")
      :gift_is_chosen => {
        // Di then has a share to mark, but that isn't what she was to be asked.
        office.set_limit(team.di, team.id, 5)
        office.choose(team.ann, team.id, "Teapot")
      }
      :deleted => team.ann.send(Server.collections.delete(team.id))
    })

    expect names == match answer {
      :nothing_yet => ["Di", "Ed"]
      :names_limit | :leaves | :is_disabled => ["Ed"]
      :gift_is_chosen | :deleted => []
    }
  })
}

type Development = marks | new_price | undone | chosen_again | organizer_is_disabled

test "a held-up reminder to mark a share is dropped if that no longer applies" with scenarios {
  development = each(Development.all)
  play(() => {
    team = with_ed()
    office.choose(team.ann, team.id, "Teapot")
    names = hold_up(team, () => {
      if development is :marks { office.pay(team.bo, team.id) }
      if development is :new_price { office.change_price(team.ann, team.id, 91) }
      if development is :undone | :chosen_again { office.undo(team.ann, team.id) }
      if development is :chosen_again { office.choose(team.ann, team.id, "Teapot") }
      if development is :organizer_is_disabled { disable("Ann") }
    })

    expect names == match development {
      :marks => ["Cy"]
      :undone | :organizer_is_disabled => []
      :new_price | :chosen_again => ["Bo", "Cy"]
    }
  })
}

test "after an outage of over a day, nobody gets two reminders at once" with scenarios {
  play(() => {
    team = with_ed()
    names = hold_up(team, () => {
      move_clock(25h)
      expect remind(team) == ["Di", "Ed"]
    })

    expect names == ["Di", "Ed"]
  })
}

test "a reminder doesn't replace news that's held up" with scenarios {
  play(() => {
    team = with_ed()
    set_peer("smtp", :down)
    office.choose(team.ann, team.id, "Teapot")
    expect remind(team) == ["Bo", "Cy"]
    wait(20s)
    since = checkpoint()
    set_peer("smtp", :ok)
    wait(15m)
    expect inbox.subjects(since, "Bo").sorted()
      == ["A gift has been chosen", "A reminder to check your share"]
  })
}

test "once the organizer is disabled, only a held-up reminder about a share is dropped"
    with scenarios {
  is_chosen = each(true, false)
  play(() => {
    team = office.with_shortlist()
    set_peer("smtp", :down)
    if is_chosen { office.choose(team.ann, team.id, "Teapot") }
    _ = remind(team)
    disable("Ann")
    wait(20s)
    since = checkpoint()
    set_peer("smtp", :ok)
    wait(15m)
    if is_chosen {
      expect inbox.subjects(since, "Bo") == ["A gift has been chosen"]
    } else {
      expect inbox.subjects(since, "Di") == ["A reminder to name your limit"]
    }
  })
}

test "a reminder and the six emails of news don't use up each other's allowance" with scenarios {
  reminds_after = each(0, 7)
  play(() => {
    (team, since) = (with_ed(), checkpoint())
    office.choose(team.ann, team.id, "Teapot")
    for changes in 0..=7 {
      wait(20s)
      if changes == reminds_after { expect remind(team) == ["Bo", "Cy"] }
      office.change_price(team.ann, team.id, if changes % 2 == 0 { 86 } else { 85 })
    }

    expect reminded(since) == ["Bo", "Cy"] and inbox.emails(since, "Bo").size == 7
  })
}

// ## The button

fn open(team: Office, person: TestClient, browser: Str = "") -> BrowserTab {
  person.open_tab("/collections/{team.id}", browser: browser)
}

test "only the organizer has the button, and reads who was reminded, even after a lost reply"
    with scenarios, test_tabs {
  play(() => {
    team = with_ed()
    expect not open(team, team.bo).is_visible("Send a reminder")
    (tab, since) = (open(team, team.ann), checkpoint())
    tab.set_network(each(:ok, :lost_reply(1)))
    tab.click("Send a reminder")
    expect becomes_true(45s, () => tab.is_visible("Reminded Di and Ed"))
    expect reminded(since) == ["Di", "Ed"]
  })
}

test "a page that was drawn before a reminder can still mark a share" with scenarios, test_tabs {
  play(() => {
    team = with_ed()
    office.choose(team.ann, team.id, "Teapot")
    office.pay(team.cy, team.id)
    earlier_tabs = [open(team, team.bo), open(team, team.ann, browser: "phone")]
    for earlier in earlier_tabs { earlier.set_network(:offline) }
    tab = open(team, team.ann)
    tab.click("Send a reminder")
    expect tab.is_visible("Reminded Bo") and tab.is_visible("1 of 3 paid")

    for earlier in earlier_tabs { earlier.click("Mark as paid") }
    for earlier in earlier_tabs { earlier.set_network(:ok) }
    expect becomes_true(20s, () => tab.is_visible("Everyone has paid"))
  })
}

test "of two tabs, one sends the reminder, and the other says when the next can go"
    with scenarios, test_tabs {
  play(() => {
    team = with_ed()
    (tabs, since) = ([open(team, team.ann), open(team, team.ann, browser: "phone")], checkpoint())
    for tab in tabs { tab.set_network(:late_request(2s)) }
    for tab in tabs { tab.click("Send a reminder") }
    wait(3s)
    expect tabs.count(tab => tab.is_visible("Reminded Di and Ed")) == 1
    expect tabs.count(tab => tab.has_text(css("body"), "The next can go in 24 hours.")) == 1
    expect reminded(since) == ["Di", "Ed"]
    expect not tabs.any(tab => tab.has_text(css("body"), "The next can go"))

    office.choose(team.ann, team.id, "Teapot")
    move_clock(24h)
    tab = open(team, team.ann)
    tab.click("Send a reminder")
    expect tab.is_visible("Reminded Bo and Cy")
  })
}

test "the organizer reads that nobody needs reminding" with scenarios, test_tabs {
  play(() => {
    team = with_ed()
    office.choose(team.ann, team.id, "Teapot")
    for person in [team.bo, team.cy] { office.pay(person, team.id) }
    tab = open(team, team.ann)
    tab.click("Send a reminder")
    expect tab.is_visible("Nobody needs reminding")
    office.unmark(team.bo, team.id)
    tab.click("Send a reminder")
    expect tab.is_visible("Reminded Bo")
  })
}

test "someone with more to pay at a new price gets both emails" with scenarios, test_tabs {
  play(() => {
    team = with_ed()
    office.choose(team.ann, team.id, "Teapot")
    for person in [team.bo, team.cy] { office.pay(person, team.id) }
    wait(20s)
    since = checkpoint()
    office.change_price(team.ann, team.id, 91)
    office.pay(team.cy, team.id)
    expect open(team, team.bo).texts(css(".private h2, .private button.primary"))
      == ["Pay Ann $2.50 more", "Mark as settled"]

    tab = open(team, team.ann)
    tab.click("Send a reminder")
    expect tab.is_visible("Reminded Bo") and reminded(since) == ["Bo"]
    expect inbox.subjects(since, "Bo").sorted()
      == ["A reminder to check your share", "The gift's price has changed"]
  })
}

test "five are named in the order that they joined, and a disabled account is skipped"
    with scenarios, test_tabs {
  play(() => {
    team = with_ed()
    disable("Ed")

    // Their acnames are made in the opposite order.
    names: List<Text> = ["Flo", "Gus", "Hal", "Ivy", "Jo", "Kim", "Lee"]
    for person in names.reversed().map(name => joined(name)).reversed() {
      office.join(person, team.ann, team.id)
    }

    (tab, since) = (open(team, team.ann), checkpoint())
    tab.click("Send a reminder")
    expect tab.is_visible("Reminded Di, Flo, Gus, Hal, Ivy and 3 more")
    everyone: List<Text> = ["Di"] + names
    expect reminded(since) == everyone and inbox.recipients(since) == everyone
  })
}
