// An edit that was begun before a later save never overrules it, even if everything looks the same.
import calls { Edit }
import test_tabs { BrowserTab, css }
import server/scenarios { TestClient, wait }
import ./card
import ./collections
import ./gifts
import ./main { play }
import ./office { Shortlist }

// What can be edited. `usual` is what its field starts with, and `other` and `late` are edits.
table Thing | field: Str                  | usual: Str | other: Str      | late: Str {
  details   | "How to pay you (optional)" | ""         | "Old account"   | "Older account"
  gift      | "Price ($)"                 | "85.00"    | "70.00"         | "60.00"
  message   | "Your message"              | ""         | "Good riddance" | "Bye"
}

fn editor(team: Shortlist, thing: Thing) -> TestClient {
  if thing is :message { team.bo } else { team.ann }
}

fn open(team: Shortlist, thing: Thing, device: Str) -> BrowserTab {
  path = match thing {
    :details => "/collections/{team.id}/edit"
    :gift => "/collections/{team.id}"
    :message => "/collections/{team.id}/card"
  }

  tab = editor(team, thing).open_tab(path, browser: device)
  if thing is :gift {
    for label in ["More for Teapot", "Edit"] { tab.click(label) }
  }

  tab
}

fn field(thing: Thing) -> Text {
  if thing is :gift { css("dialog [inputmode=decimal]") } else { thing.field }
}

fn press_save(tab: BrowserTab, thing: Thing) {
  tab.click(css(if thing is :gift { "dialog .primary" } else { "form .primary" }))
}

fn save_on_phone(team: Shortlist, thing: Thing, text: Str) {
  phone = open(team, thing, "phone")
  phone.type(field(thing), text)
  press_save(phone, thing)
  phone.close()
  expect saved(team, thing) == text
}

// As Cy is given it.
fn saved(team: Shortlist, thing: Thing) -> Text {
  Shortlist { id, cy, .. } = team
  match thing {
    :details => cy.send(Server.collections.overview(id)).details.how_to_pay
    :gift => "{cy.send(Server.gifts.list(id))[1].gift.idea.price}"
    :message => cy.send(Server.card.open(id)).signatures.map(it => it.message).join("")
  }
}

test "an edit that was held up doesn't bring back what was saved and taken back meanwhile"
    with scenarios, test_tabs {
  thing = each(Thing.all)
  play(() => {
    team = office.with_teapot()
    if thing is :gift { office.undo(team.ann, team.id) }
    laptop = open(team, thing, "laptop")
    laptop.set_network(:offline)
    laptop.type(field(thing), thing.other)
    press_save(laptop, thing)
    save_on_phone(team, thing, thing.other)
    save_on_phone(team, thing, thing.usual)

    laptop.set_network(:ok)
    wait(20s)
    expect saved(team, thing) == thing.usual
    expect laptop.has_text(css("body"), "saved somewhere else since you began")
    expect laptop.value(field(thing)) == thing.other
  })
}
