// Who may see and do what. Queries and mutations get a collection from here, and don't test the
// user themselves. ledger.stet then gives them the amounts that this person may be told.
import calls
import server/backend { User }
import ./state { Collection, Contributor, Seat, State }

// Someone who belongs to a collection. Only this module can make one, so no export can skip the
// check or ask as someone else.
pub check Viewer {
  pub readonly user_id: Text,
  pub readonly collection_id: Text,
  pub readonly collection: Collection,
  pub readonly contributor: Contributor,
}

pub fn Viewer.seat(self) -> Seat { (@collection_id, @user_id) }

pub type Action =
  | see
  | set_limit
  | pick_favorite
  | sign_card
  | pay
  | leave
  | edit_details
  | edit_gifts
  | invite
  | remove_people
  | choose
  | change_price
  | undo_choice
  | remind
  | see_who_paid
  | see_who_is_disabled
  | delete

// Says why someone may not do something, or none if they may. The first row that matches wins.
table refusal(action: Action, is_organizer: Bool, is_chosen: Bool) -> Str? {
  :see or :sign_card or :pay | _     | _     => none
  :set_limit                 | _     | true  => "A gift has been chosen, so limits are locked."
  :set_limit                 | _     | false => none
  :pick_favorite             | _     | true  => "A gift has already been chosen."
  :pick_favorite             | _     | false => none
  :leave                     | true  | _     => "The organizer can't leave."
  :leave                     | false | _     => none
  _                          | false | _     => "Only the organizer can do that."
  :edit_gifts or :choose     | true  | true  => "A gift has been chosen. Undo that first."
  _                          | true  | _     => none
}

fn Viewer.refusal_of(self, action: Action) -> Text? {
  refusal(
    action,
    is_organizer: @collection.organizer_id == @user_id,
    is_chosen: @collection.choice is not none,
  )
}

// The page is sent these answers too, so it offers only what the server would allow.
pub fn Viewer.may(self, action: Action) -> Bool { @refusal_of(action) is none }

pub spec fn belongs(db: State, user: User, id: Str) -> Bool {
  db.collections.row(id) is not none and db.contributors.row((id, user.id)) is not none
}

pub spec fn organizes(db: State, user: User, id: Str) -> Bool {
  belongs(db, user, id) and db.collections.row(id)?.organizer_id == user.id
}

// Fails unless the user belongs to the collection and may do `action` in it. A stranger gets the
// same answer whether or not it exists.
pub fn viewer(db: State, user: User, id: Str, action: Action) -> Viewer {
  claim if succeeds { db.contributors.row((id, user.id)) is not none }

  found = find_viewer(db, user, id)
    else fail calls.not_found("This collection has been deleted, or you aren't part of it.")
  if found.refusal_of(action) is some(reason) { fail calls.forbidden(reason) }
  found
}

// The user's collections, newest first.
pub fn all_viewers(db: State, user: User) -> List<Viewer> {
  claim every id: Text {
    if belongs(db, user, id) { result.any(it => it.collection_id == id) }
  }

  seats = db.contributors.all_with_key(it => it.user, user.id).reversed().keys()
  prove every id: Text {
    if belongs(db, user, id) { seats.has((id, user.id)) }
  }

  seats.filter_map(((id, _)) => find_viewer(db, user, id))
}

fn find_viewer(db: State, user: User, id: Str) -> Viewer? {
  contributor = try db.contributors.get((id, user.id))
  Viewer {
    user_id: user.id,
    collection_id: id,
    collection: try db.collections.get(id),
    contributor,
  }
}

// The collection that a link is for, and its id.
pub fn invited_to(db: State, code: Str) -> (Text, Collection) {
  db.collections.find(it => it.invite_code, code)
    else fail calls.not_found("This link no longer works. Ask the organizer for a new one.")
}
