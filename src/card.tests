import test_tabs { css }
import server/scenarios
import ./account { joined }
import ./collections { Details }
import ./main { play }
import ./office { Office }

test "people sign the card, and can take their message back" with scenarios, test_tabs {
  play(() => {
    Office { id, ann, bo, .. } = office.with_teapot()
    office.sign(ann, id, "Many happy returns")
    tab = bo.open_tab("/collections/{id}")
    tab.click("Open the card")
    tab.type("Your message", "Save me some cake")
    tab.click("Sign the card")
    expect tab.is_visible("Happy birthday, Priya!")
    expect tab.texts(css(".greeting li > *"))
      == ["Many happy returns", "Ann", "Save me some cake", "Bo"]

    tab.type("Your message", "")
    tab.click("Save your message")
    expect tab.texts(css(".greeting b")) == ["Ann"]
    expect joined("Priya").send(Server.card.open(id)) fails e and e.kind is :not_found
  })
}

test "the card's greeting follows the occasion, and a blank message isn't on it"
    with scenarios, test_tabs {
  play(() => {
    Office { id, ann, bo, cy, di } = office.with_shortlist()
    office.sign(bo, id, "Bye")
    office.sign(cy, id, "   ")
    office.edit_details(ann, id, Details { recipient: "Priya", occasion: :farewell })
    expect di.open_tab("/collections/{id}/card").texts(css(".greeting h1, .greeting li > *"))
      == ["All the best, Priya!", "Bye", "Bo"]
  })
}
