// The gifts that the organizer has in mind, and what each could cost the person who is looking.
import calls { Edit, Seen }
import server/backend { Tx, User }
import ./access
import ./ledger { Quote }
import ./revisions { Revised }
import ./state { Collection, Contributor, State }

pub type Gift = state.Gift
pub type Idea = state.Idea

const max_gifts = 12

// Hearts have no names on them, since liking the cheapest gift could hint at a limit.
pub data ListedGift { gift: Gift, revision: Text, quote: Quote, hearts: Int, is_favorite: Bool }

export query list(user: User, db: State, id: Text) -> List<ListedGift> {
  // Everyone in the collection is shown each of its gifts, with a range that their share is within.
  claim succeeds == access.belongs(db, user, id)
  claim if succeeds {
    db.collections.row(id) is some(saved) and is_permutation(result.map(it => it.gift), saved.gifts)
  }

  claim if succeeds {
    every listed in result {
      listed.quote.is_for(db.limits, (id, user.id), listed.gift.idea.price)
    }
  }

  viewer = access.viewer(db, user, id, :see)
  contributors = db.contributors.all().under(id).values()
  cheapest_first(viewer.collection.gifts).map(gift => ListedGift {
    gift,
    revision: db.gift_revision(id, gift.id),
    quote: ledger.quote(db, viewer, gift.idea.price),
    hearts: count_hearts(contributors, gift),
    is_favorite: viewer.contributor.favorite == gift.id,
  })
}

pub fn cheapest_first(gifts: [Gift]) -> List<Gift> { gifts.sorted_by(gift => gift.idea.price) }

pub fn count_hearts(contributors: [Contributor], gift: Gift) -> Int {
  contributors.count(contributor => contributor.favorite == gift.id)
}

export mutation add(user: User, edit db: State, edit tx: Tx, id: Text, idea: Idea) -> Text {
  var collection = access.viewer(db, user, id, :edit_gifts).collection
  if collection.gifts.size >= max_gifts {
    fail calls.invalid("There's room for {max_gifts} ideas. Remove one first.")
  }

  gift_id = tx.new_id()
  collection.gifts.push(Gift { id: gift_id, idea })
  db.collections.put(id, collection)
  gift_id
}

export mutation update(
  user: User,
  edit db: State,
  edit tx: Tx,
  id: Text,
  gift_id: Text,
  change: Edit<Revised<Idea>>,
) -> Revised<Idea> {
  claim if succeeds {
    revisions.began_at(change, (old db).gift_revision(id, gift_id))
  }

  var collection = access.viewer(db, user, id, :edit_gifts).collection
  at = position_of(collection, gift_id)
  was = Revised { value: collection.gifts[at].idea, revision: db.gift_revision(id, gift_id) }
  revised = revisions.revise(edit tx, was, change)
  collection.gifts[at].idea = revised.value
  db.collections.put(id, collection)
  db.gift_revisions.put((id, gift_id), revised.revision)
  revised
}

export mutation remove(user: User, edit db: State, id: Text, seen: Seen<Gift>) {
  var collection = access.viewer(db, user, id, :edit_gifts).collection
  at = position_of(collection, seen.value.id)
  seen.check_unchanged(collection.gifts[at])
  _ = collection.gifts.remove(at)
  db.collections.put(id, collection)
  db.gift_revisions.remove((id, seen.value.id))
}

export mutation set_favorite(user: User, edit db: State, id: Text, favorite: Text?) {
  viewer = access.viewer(db, user, id, :pick_favorite)
  if favorite is some(gift_id) { _ = position_of(viewer.collection, gift_id) }
  db.contributors.put(viewer.seat(), Contributor { ..viewer.contributor, favorite })
}

pub fn position_of(collection: Collection, gift_id: Str) -> Size {
  collection.gifts.find_where(gift => gift.id == gift_id)
    else fail calls.not_found("That gift is no longer on the list.")
}
