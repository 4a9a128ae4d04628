// The rules that every change has to follow. Each is tested as a change is saved, and each
// `proved require` has `stet prove` show that no mutation can break it.
import server/saved_state { Tx }
import ./roles { Role }
import ./state { State }

pub fn for_names(before: State, after: State, edit tx: Tx) {
  only_own = after.names.all_changes(before.names, (user_id, _, _) => user_id == tx.user_id)
  tx.guard_rule("only staff can set someone else's name", only_own or tx.role >= Role.staff.rank())
}

pub fn for_collections(before: State, after: State, edit tx: Tx) {
  by_organizer = after.collections.all_changes(before.collections, (_, was, now) => {
    (was is none or was?.organizer_id == tx.user_id)
      and (now is none or now?.organizer_id == tx.user_id)
  })

  kept_by_organizer = tx.keeps_rule("only its organizer changes a collection", by_organizer)
  proved require kept_by_organizer

  same_currency = after.collections.all_changes(before.collections, (_, was, now) => {
    was is none or now is none or was?.currency == now?.currency
  })

  kept_same_currency = tx.keeps_rule("a collection's currency never changes", same_currency)
  proved require kept_same_currency
}
