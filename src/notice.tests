// The notice that an unmarked share carries once the price or the gift has changed.
import test_tabs
import server/scenarios { kill, start }
import ../share/money { Money }
import ./collections
import ./main { play }
import ./office { change_price, Office }
import ./payments
import ./screens { has_notice }

test "after a new price, an unmarked share carries a notice, on any device"
    with scenarios, test_tabs {
  play(() => {
    Office { id, ann, bo, cy, .. } = office.with_teapot()
    change_price(ann, id, 85)
    tab = bo.open_tab("/collections/{id}")
    expect not has_notice(tab)

    change_price(ann, id, 70)
    tab.reload()
    expect tab.is_visible("$30.00") and has_notice(tab)
    borrowed = cy.open_tab("/collections/{id}", browser: "borrowed")
    expect borrowed.is_visible("$10.00") and has_notice(borrowed)
    tab.click("Mark as paid")
    expect tab.is_visible("1 of 3 paid") and not has_notice(tab)
  })
}

test "so does a second choice, even of the same gift at the same price" with scenarios, test_tabs {
  play(() => {
    Office { id, ann, bo, cy, .. } = office.with_teapot()
    office.undo(ann, id)
    office.choose(ann, id, "Teapot")
    for person in [bo, cy] { expect has_notice(person.open_tab("/collections/{id}")) }
  })
}

type Step =
  | price_85
  | price_70
  | undo
  | choose_teapot
  | choose_mug
  | mark
  | unmark
  | correct
  | crash

type Steps = List<Step> where it.size <= 6

// A new device knows nothing of what Bo was shown before.
test "a share carries the notice just when it's unmarked and isn't the first that was asked for" (
  steps: Steps,
) with scenarios, test_tabs {
  set_time_limit(5m)
  play(() => {
    Office { id, ann, bo, di, .. } = office.with_teapot()
    var price: Money? = 85, times_asked = 1, is_marked = false
    for step in steps {
      was = copy price
      match (step, price is not none) {
        (:price_85 | :price_70, true) => {
          change_price(ann, id, if step is :price_85 { 85 } else { 70 })
        }
        (:undo, true) => office.undo(ann, id)
        (:choose_teapot, false) => office.choose(ann, id, "Teapot")
        (:choose_mug, false) => office.choose(ann, id, "Mug")
        (:mark, true) => office.pay(bo, id)
        (:unmark, true) => office.unmark(bo, id)
        (:correct, _) => bo.send(Server.payments.correct_record(id, 20))
        (:crash, _) => {
          kill()
          start([])
        }
        else => continue
      }

      price = bo.send(Server.collections.overview(id)).choice?.idea.price
      if price != was and price is not none { times_asked += 1 }
      is_marked = step is :mark or (is_marked and step is not :unmark | :correct and price == was)
    }

    for path in ["/", "/collections/{id}"] {
      expect has_notice(bo.open_tab(path))
        == (price is not none and not is_marked and times_asked > 1)
      expect not has_notice(di.open_tab(path))
    }
  })
}
