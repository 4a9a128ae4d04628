// An edit that was begun before a later save never overrules it, even if everything looks the same.
import calls { Seen }
import test_tabs { BrowserTab, css }
import server/scenarios { TestClient, stored_rows, wait }
import ./card
import ./collections
import ./gifts { Idea }
import ./group
import ./main { play }
import ./office { Office }

// What can be edited. `usual` is what its field starts with, and `other` and `late` are edits.
table Thing | field: Str                  | usual: Str | other: Str      | late: Str {
  details   | "How to pay you (optional)" | ""         | "Old account"   | "Older account"
  gift      | "Price ($)"                 | "85.00"    | "70.00"         | "60.00"
  message   | "Your message"              | ""         | "Good riddance" | "Bye"
}

fn editor(team: Office, thing: Thing) -> TestClient {
  if thing is :message { team.bo } else { team.ann }
}

fn open(team: Office, thing: Thing, device: Str) -> BrowserTab {
  path = match thing {
    :details => "/collections/{team.id}/edit"
    :gift => "/collections/{team.id}"
    :message => "/collections/{team.id}/card"
  }

  tab = editor(team, thing).open_tab(path, browser: device)
  if thing is :gift {
    for label in ["More for Teapot", "Edit"] { tab.click(label) }
  }

  tab
}

fn field(thing: Thing) -> Text {
  if thing is :gift { css("dialog [inputmode=decimal]") } else { thing.field }
}

fn press_save(tab: BrowserTab, thing: Thing) {
  tab.click(css(if thing is :gift { "dialog .primary" } else { "form .primary" }))
}

fn save_on_phone(team: Office, thing: Thing, text: Str) {
  phone = open(team, thing, "phone")
  phone.type(field(thing), text)
  press_save(phone, thing)
  phone.close()
  expect saved(team, thing) == text
}

// As Cy is given it.
fn saved(team: Office, thing: Thing) -> Text {
  Office { id, cy, .. } = team
  match thing {
    :details => cy.send(Server.collections.overview(id)).details.how_to_pay
    :gift => "{cy.send(Server.gifts.list(id))[1].gift.idea.price}"
    :message => cy.send(Server.card.open(id)).signatures.map(it => it.message).join("")
  }
}

test "an edit that was held up doesn't bring back what was saved and taken back meanwhile"
    with scenarios, test_tabs {
  thing = each(Thing.all)
  play(() => {
    team = office.with_teapot()
    if thing is :gift { office.undo(team.ann, team.id) }
    laptop = open(team, thing, "laptop")
    laptop.set_network(:offline)
    laptop.type(field(thing), thing.other)
    press_save(laptop, thing)
    save_on_phone(team, thing, thing.other)
    save_on_phone(team, thing, thing.usual)

    laptop.set_network(:ok)
    wait(20s)
    expect saved(team, thing) == thing.usual
    expect laptop.has_text(css("body"), "saved somewhere else since you began")
    expect laptop.value(field(thing)) == thing.other
  })
}

// What happens on the phone.
type Meanwhile = nothing | saved_unchanged | changed | changed_back | other_things

// How far the laptop has got by then. It's offline once Save has been pressed.
type Stage = pressed_save | typed

fn carry_out(team: Office, thing: Thing, meanwhile: Meanwhile) {
  if meanwhile is :changed | :changed_back { save_on_phone(team, thing, thing.other) }
  if meanwhile is :saved_unchanged | :changed_back { save_on_phone(team, thing, thing.usual) }
  if meanwhile is :other_things {
    for other in Thing.all.filter(it => it != thing) { save_on_phone(team, other, other.other) }
    office.set_limit(editor(team, thing), team.id, 45)
    office.sign(team.ann, team.id, " ")
    mug = office.gift(team.ann, team.id, "Mug")
    office.edit_gift(team.ann, team.id, mug.id, Idea { name: "Big mug", price: 31 })
  }
}

test "an edit is saved just when nothing has been saved over it since it was begun"
    with scenarios, test_tabs {
  set_time_limit(5m)
  (thing, stage, meanwhile) = (each(Thing.all), each(Stage.all), each(Meanwhile.all))
  play(() => {
    team = office.with_shortlist()
    laptop = open(team, thing, "laptop")
    laptop.type(field(thing), thing.late)
    if stage is :pressed_save {
      laptop.set_network(:offline)
      press_save(laptop, thing)
    }

    carry_out(team, thing, meanwhile)
    latest = saved(team, thing)
    laptop.set_network(:ok)
    wait(20s)
    if stage is :typed { press_save(laptop, thing) }
    if meanwhile is :nothing | :other_things {
      expect saved(team, thing) == thing.late
    } else {
      expect saved(team, thing) == latest and laptop.value(field(thing)) == thing.late
      expect laptop.has_text(css(".form-error"), "since you")

      // Having been told, they can go ahead.
      if meanwhile is :changed { laptop.click("Keep mine") }
      wait(1s)
      press_save(laptop, thing)
      expect saved(team, thing) == thing.late
    }
  })
}

// A gift's price is also saved by changing the chosen one's, and a message is erased by leaving.
type Detour = new_price_and_back | same_price | signs_and_rejoins

test "a held-up edit doesn't overrule a save that was made in some other way"
    with scenarios, test_tabs {
  detour = each(Detour.all)
  play(() => {
    team = office.with_shortlist()
    Office { id, ann, bo, .. } = team
    thing: Thing = if detour is :signs_and_rejoins { :message } else { :gift }
    laptop = open(team, thing, "laptop")
    laptop.set_network(:offline)
    laptop.type(field(thing), thing.late)
    press_save(laptop, thing)
    if detour is :signs_and_rejoins {
      office.sign(bo, id, thing.late)
      bo.send(Server.group.leave(id))
      office.join(bo, ann, id)
    } else {
      office.choose(ann, id, "Teapot")
      if detour is :new_price_and_back { office.change_price(ann, id, 91) }
      office.change_price(ann, id, 85)
      office.undo(ann, id)
    }

    laptop.set_network(:ok)
    wait(20s)
    expect saved(team, thing) == thing.usual
    expect laptop.has_text(css("body"), "saved somewhere else since you began")
  })
}

test "an edit whose reply is lost is saved once, with no refusal" with scenarios, test_tabs {
  thing = each(Thing.all)
  play(() => {
    team = office.with_shortlist()
    laptop = open(team, thing, "laptop")
    laptop.type(field(thing), thing.late)
    laptop.set_network(:lost_reply(1))
    press_save(laptop, thing)
    expect saved(team, thing) == thing.late
    wait(20s)
    expect laptop.count(css(".form-error")) == 0 and not laptop.is_visible("Cancel")
  })
}

test "a form that was open, but not begun, isn't stopped by a save, or by its own"
    with scenarios, test_tabs {
  play(() => {
    team = office.with_shortlist()
    laptop = open(team, :message, "laptop")
    carry_out(team, :message, :changed_back)
    for text in ["All the best", "All the very best"] {
      wait(2s)
      laptop.type("Your message", text)
      press_save(laptop, :message)
      expect saved(team, :message) == text
    }
  })
}

test "a gift's revision goes with the gift, or with its collection" with scenarios {
  play(() => {
    Office { id, ann, .. } = office.with_shortlist()
    (mug, teapot) = (office.gift(ann, id, "Mug"), office.gift(ann, id, "Teapot"))
    for gift in [mug, teapot] { office.edit_gift(ann, id, gift.id, gift.idea) }
    ann.send(Server.gifts.remove(id, Seen.of(mug)))
    expect stored_rows("gift_revisions").size == 1
    ann.send(Server.collections.delete(id))
    expect stored_rows("gift_revisions").is_empty()
  })
}
