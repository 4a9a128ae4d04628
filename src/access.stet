// Who may see and do what. Queries and mutations get a collection from here, and don't test the
// user themselves.
import server/backend { User }
import ./state { Collection, State }

// Someone who belongs to a collection. Only this module can make one, so no export can skip the
// check or ask as someone else.
pub check Viewer {
  pub readonly user_id: Text,
  pub readonly collection_id: Text,
  pub readonly collection: Collection,
}

// The user's collections, newest first.
pub fn all_viewers(db: State, user: User) -> List<Viewer> {
  db.collections.all()
    .reversed()
    .to_list()
    .filter(((_, collection)) => collection.organizer_id == user.id)
    .map(((id, collection)) => Viewer { user_id: user.id, collection_id: id, collection })
}
