// Scenes run the real main on a simulated network, disk and clock.
import test_tabs { css, open_tab }
import server/scenarios
import ./account { joined }  // so that stet eval has it

// Starts the server and runs a scene. Put any settings that the server needs here, as in "LIMIT=5".
pub fn play(scene: fn()) {
  settings: [Str] = [
    "ADMIN_EMAIL=admin@example.com",
    "ADMIN_PASSWORD=a-password",
    "SMTP={scenarios.mail_relay_address("smtp")}",
    "MAIL_FROM=app@example.com",
    "SITE_URL=https://app.example",
  ]

  scenarios.run(main, settings: settings, scene)
}

test "with no settings, a visitor can try the split on a made-up group" with scenarios, test_tabs {
  scenarios.run(main, () => {
    tab = open_tab("/")
    expect tab.texts(css(".demo strong")) == ["$5.00", "$25.00", "$15.00", "$25.00", "$25.00"]
    expect tab.attribute(css(".demo li:nth-child(4) .glass"), "style")?.contains("150px") == true
    expect tab.attribute(css(".demo li:nth-child(4) .poured"), "style")?.contains("75px") == true
    tab.type("Price", "140")
    expect tab.texts(css(".demo strong")) == ["$5.00", "$40.00", "$15.00", "$50.00", "$30.00"]
    tab.type("Price", "141")
    expect tab.has_text(css(".demo"), "can't be chosen")
  })
}
