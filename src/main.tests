// Scenes run the real main on a simulated network, disk and clock.
import test_tabs { BrowserTab, css, open_tab }
import server/scenarios
import ./account { join_by_form, joined, sign_in_by_form }  // `joined` is for stet eval.

// Starts the server and runs a scene. Put any settings that the server needs here, as in "LIMIT=5".
pub fn play(scene: fn()) {
  settings: [Str] = [
    "ADMIN_EMAIL=admin@example.com",
    "ADMIN_PASSWORD=a-password",
    "SMTP={scenarios.mail_relay_address("smtp")}",
    "MAIL_FROM=app@example.com",
    "SITE_URL=https://app.example",
  ]

  scenarios.run(main, settings: settings, scene)
}

test "with no settings, a visitor can try the split on a made-up group" with scenarios, test_tabs {
  scenarios.run(main, () => {
    tab = open_tab("/")
    expect tab.texts(css(".demo strong")) == ["$5.00", "$25.00", "$15.00", "$25.00", "$25.00"]
    expect tab.attribute(css(".demo li:nth-child(4) .glass"), "style")?.contains("150px") == true
    expect tab.attribute(css(".demo li:nth-child(4) .poured"), "style")?.contains("75px") == true
    tab.type("Price", "140")
    expect tab.texts(css(".demo strong")) == ["$5.00", "$40.00", "$15.00", "$50.00", "$30.00"]
    tab.type("Price", "141")
    expect tab.has_text(css(".demo"), "can't be chosen")
  })
}

fn save_limit(tab: BrowserTab, limit: Str) {
  tab.type("Your limit", limit)
  tab.click("Save limit")
}

test "the example in README.md goes as it says" with scenarios, test_tabs {
  play(() => {
    tab = open_tab("/")
    join_by_form(tab, "Ann")
    tab.click("Start a collection")
    tab.type("Who is it for?", "Priya")
    tab.click("Start collecting")
    save_limit(tab, "50")
    tab.type("Gift", "Teapot")
    tab.type("Price ($)", "85")
    tab.click("Add idea")
    expect tab.is_visible("Out of reach")
    tab.click("Copy link")
    code = (tab.copied() else "").cut_last('/').1 else panic("no link was copied")
    tab.click("Sign out")

    for (name, limit) in [("Bo", "40"), ("Cy", "10")] {
      tab.visit("/join/{code}")
      join_by_form(tab, name)
      tab.click("Count me in")
      save_limit(tab, limit)
      tab.click("Sign out")
    }

    for (name, share) in [("Ann", "$37.50"), ("Bo", "$37.50"), ("Cy", "$10.00")] {
      sign_in_by_form(tab, name, "a-password")
      tab.click(css("a.tile"))
      if name == "Ann" {
        for label in ["Choose Teapot", "Choose it"] { tab.click(label) }
      } else {
        tab.click("Mark as paid")
      }

      expect tab.texts(css(".amount")) == [share]
      tab.click("Sign out")
    }
  })
}
