// What a disabled account means for the collections that it's in.
import calls { Seen }
import server/scenarios { checkpoint, wait }
import ./choosing
import ./group
import ./main { play }
import ./office { Shortlist }
import ./people { disable }

test "no gift is chosen until someone whose account is disabled has been removed" with scenarios {
  play(() => {
    Shortlist { id, ann, bo, teapot, .. } = office.with_shortlist()
    disable("Cy")
    (choosing, since) = (Server.choosing.choose(id, Seen.of(teapot)), checkpoint())
    expect ann.send(choosing) fails e
      and e.message
        == "Cy's account is disabled, so their share would go unpaid. Remove them first."
    wait(1m)
    expect since.outgoing_calls("MAIL").is_empty()

    ann.send(Server.group.remove(id, ann.send(Server.group.roster(id)).people[2].id))
    ann.send(choosing)
    expect office.shares([ann, bo], id) == [45, 40]
    wait(1m)
    expect since.outgoing_calls("MAIL").size == 1
  })
}
