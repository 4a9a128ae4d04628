// Keeps an edit from overruling a save that was made after it was begun.
//
// Comparing values would miss a save that changed nothing, or was taken back. So each save gives
// its thing a new revision, which a form edits along with the value. Every new one is made here.
//
// | Thing       | Kept in                        | Starts as     | Renewed by             |
// | the details | `Collection.details_revision`  | ""            | `revise`               |
// | a gift      | `State.gift_revisions`         | "", as no row | `revise`, `renew_gift` |
// | a message   | `Contributor.message_revision` | `for_joiner`  | `revise`               |
//
// A revision is kept beside its thing, and not in it, since the page sends those values and the
// server compares them. The details and a message each have a row to put it in. A gift is an item
// in a list, and choosing or removing it compares the whole `Gift`, which a save that changed
// nothing mustn't stop. So gifts have a table, whose rows go with the gift or its collection.
import calls { Edit }
import server/backend { Tx }
import ./state { State }

pub data Revised<T> { value: T, revision: Text }

// Whether the edit was begun at this revision.
pub spec fn began_at<T: Copy>(change: Edit<Revised<T>>, revision: Text?) -> Bool {
  every was: Revised<T> {
    every now: Revised<T> {
      if identical(change, Edit.of(was, now)) { was.revision == revision }
    }
  }
}

// Returns what to save in place of `saved`. The new revision never comes from the browser.
pub fn revise<T: Owned + Copy + Equal>(
  edit tx: Tx,
  saved: Revised<T>,
  change: Edit<Revised<T>>,
) -> Revised<T> {
  typed = change.over(
    saved,
    message: "This was saved somewhere else since you began, so your edit wasn't. Check it, and save again.",
  )

  Revised { value: typed.value, revision: tx.new_id() }
}

// Saving the chosen gift's price, even the same one, saves that gift without its form.
pub fn renew_gift(edit db: State, edit tx: Tx, id: Str, gift_id: Str) {
  db.gift_revisions.put((id, gift_id), tx.new_id())
}

// Someone who joins may have been here before, and leaving erased their message. Starting at ""
// again would let in an edit from that time. An organizer never leaves, so theirs does start at "".
pub fn for_joiner(edit tx: Tx) -> Text { tx.new_id() }
