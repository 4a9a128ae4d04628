// The card that goes with the gift. Everyone may sign it, whatever they pay.
import calls { Edit }
import server/backend { Tx, User }
import ./access
import ./account
import ./revisions { Revised }
import ./state { Contributor, State }

pub type Note = state.Note

pub data Signature { key id: Text, name: Text, message: Text }
pub data Card { signatures: List<Signature>, own_message: Note, own_revision: Text }

export query open(user: User, db: State, id: Text) -> Card {
  viewer = access.viewer(db, user, id, :see)
  signers =
    db.contributors.all().under(id).to_list().filter(((_, row)) => not row.message.is_blank())
  signatures = signers.map(((seat, row)) => Signature {
    id: seat.1,
    name: account.name_of(db, seat.1),
    message: row.message,
  })

  Card {
    signatures,
    own_message: viewer.contributor.message,
    own_revision: viewer.contributor.message_revision,
  }
}

export mutation sign(
  user: User,
  edit db: State,
  edit tx: Tx,
  id: Text,
  change: Edit<Revised<Note>>,
) -> Revised<Note> {
  claim if succeeds {
    revisions.began_at(change, (old db.contributors).row((id, user.id))?.message_revision)
  }

  viewer = access.viewer(db, user, id, :sign_card)
  saved = viewer.contributor
  was = Revised { value: saved.message, revision: saved.message_revision }
  revised = revisions.revise(edit tx, was, change)
  db.contributors.put(viewer.seat(), Contributor {
    ..saved,
    message: revised.value,
    message_revision: revised.revision,
  })

  revised
}
