// The card that goes with the gift. Everyone may sign it, whatever they pay.
import calls { Edit }
import server/backend { User }
import ./access
import ./account
import ./state { Contributor, State }

pub type Note = state.Note

pub data Signature { key id: Text, name: Text, message: Text }
pub data Card { signatures: List<Signature>, own_message: Note }

export query open(user: User, db: State, id: Text) -> Card {
  viewer = access.viewer(db, user, id, :see)
  signers =
    db.contributors.all().under(id).to_list().filter(((_, row)) => not row.message.is_blank())
  signatures = signers.map(((seat, row)) => Signature {
    id: seat.1,
    name: account.name_of(db, seat.1),
    message: row.message,
  })

  Card { signatures, own_message: viewer.contributor.message }
}

export mutation sign(user: User, edit db: State, id: Text, change: Edit<Note>) -> Note {
  viewer = access.viewer(db, user, id, :sign_card)
  message = change.over(viewer.contributor.message)
  db.contributors.put(viewer.seat(), Contributor { ..viewer.contributor, message })
  message
}
