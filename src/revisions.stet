// Keeps an edit from overruling a save that was made after it was begun.
//
// Comparing values would miss a save that changed nothing, or was taken back. So each save gives
// its thing a new revision, which a form edits along with the value.
import calls { Edit }
import server/backend { Tx }

pub data Revised<T> { value: T, revision: Text }

// Whether the edit was begun at this revision.
pub spec fn began_at<T: Copy>(change: Edit<Revised<T>>, revision: Text?) -> Bool {
  every was: Revised<T> {
    every now: Revised<T> {
      if identical(change, Edit.of(was, now)) { was.revision == revision }
    }
  }
}

// Returns what to save in place of `saved`. The new revision never comes from the browser.
pub fn revise<T: Owned + Copy + Equal>(
  edit tx: Tx,
  saved: Revised<T>,
  change: Edit<Revised<T>>,
) -> Revised<T> {
  typed = change.over(
    saved,
    message: "This was saved somewhere else since you began, so your edit wasn't. Check it, and save again.",
  )

  Revised { value: typed.value, revision: tx.new_id() }
}
