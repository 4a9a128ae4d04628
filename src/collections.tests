import test_tabs { css }
import server/scenarios { wait }
import ./account { joined }
import ./main { play }

test "an organizer's collections are listed, newest first" with scenarios, test_tabs {
  play(() => {
    ann = joined("ann")
    for recipient in ["Priya", "Omar"] {
      _ = ann.send(Server.collections.start(Details { recipient }, :usd))
    }

    expect ann.open_tab("/").texts(css("h3")) == ["A gift for Omar", "A gift for Priya"]
    expect joined("bo").send(Server.collections.mine()).is_empty()
  })
}

test "a day is refused once it has passed in every time zone" with scenarios {
  play(() => {
    ann = joined("ann")
    details = Details { recipient: "Priya", day: time.Date.parse("2027-02-28") }
    _ = ann.send(Server.collections.start(details, :usd))
    wait(3h)
    expect ann.send(Server.collections.start(details, :usd)) fails e
      and e.message == "That day has already passed."
  })
}
