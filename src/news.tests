import calls { Seen }
import server/scenarios { checkpoint, last_as_reply, wait }
import ./choosing
import ./main { play }
import ./office { Office }

test "those with a share are told of a choice and its undoing, with no amounts" with scenarios {
  play(() => {
    Office { id, ann, .. } = office.with_limits()
    _ = office.newcomer(ann, id, "Di")
    since = checkpoint()
    ann.send(Server.choosing.choose(id, Seen.of(office.add_gift(ann, id, "Teapot", 85))))
    wait(20s)
    expect ["Ann", "Bo", "Cy", "Di"].map(
      name => since.outgoing_calls("MAIL {name}@example.com").size
    ) == [0, 1, 1, 0]
    chosen = last_as_reply(since.outgoing_calls("MAIL Bo@example.com"))
    expect chosen.header("subject") == "A gift has been chosen"
    expect chosen.body.lines() == [
      "Ann chose “Teapot” for Priya. Your share is here:",
      "",
      "https://app.example/collections/{id}",
    ]

    ann.send(Server.choosing.undo(id, office.choice_id(ann, id)))
    wait(20s)
    undone = last_as_reply(since.outgoing_calls("MAIL Bo@example.com"))
    expect undone.header("subject") == "Please hold off paying"
    expect undone.body.lines() == [
      "Ann is choosing again for Priya, so there's nothing to pay yet.",
      "",
      "https://app.example/collections/{id}",
    ]
  })
}
