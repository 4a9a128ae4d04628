import calls { Seen }
import server/scenarios { checkpoint, last_as_reply, wait }
import ./choosing
import ./main { play }
import ./office { Office }

test "those with a share are told of a choice and its undoing, with no amounts" with scenarios {
  play(() => {
    Office { id, ann, .. } = office.with_limits()
    _ = office.newcomer(ann, id, "Di")
    since = checkpoint()
    ann.send(Server.choosing.choose(id, Seen.of(office.add_gift(ann, id, "Teapot", 85))))
    wait(20s)
    expect ["Ann", "Bo", "Cy", "Di"].map(
      name => since.outgoing_calls("MAIL {name}@example.com").size
    ) == [0, 1, 1, 0]
    expect last_as_reply(since.outgoing_calls("MAIL Bo@example.com")).body.lines() == [
      "Ann chose “Teapot” for Priya. Your share is here:",
      "",
      "https://app.example/collections/{id}",
    ]

    ann.send(Server.choosing.undo(id, office.choice_id(ann, id)))
    wait(20s)
    expect last_as_reply(since.outgoing_calls("MAIL Bo@example.com")).contains("nothing to pay yet")
  })
}
