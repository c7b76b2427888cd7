// Scenes run the real main on a simulated network, disk and clock. `joined` is imported for
// `stet eval`.
import test_tabs { css, open_tab }
import server/scenarios
import ./helpers { also_opened, join_by_form, joined, outcomes, sign_in_by_form }

// Starts the server and runs a scene.
pub fn play(scene: fn()) {
  settings: [Str] = [
    "ADMIN_EMAIL=admin@example.com",
    "ADMIN_PASSWORD=a-password",
    "SMTP={scenarios.mail_relay_address("smtp")}",
    "MAIL_FROM=app@example.com",
    "SITE_URL=https://app.example",
  ]

  scenarios.run(main, settings: settings, scene)
}

// These are README.md's steps, so change both together.
test "the README's example follows one inquiry to its list" with scenarios, test_tabs {
  play(() => {
    (admin, hal) = (open_tab("/"), open_tab("/", browser: "private window"))
    sign_in_by_form(admin, "admin", "a-password")
    admin.click("Start from common documents")

    join_by_form(hal, "Hal")
    hal.click("Passport")
    hal.click("Driving license")
    expect outcomes(hal) == ["Passport", "Driving license", "Missing"]
    expect also_opened(hal)
      == ["Basic account", "Identity", "Passport", "Address", "Driving license"]
    hal.click("Bank statement")
    expect hal.is_visible("Your papers will do")
    hal.click("Ask for my list")

    admin.click("Desk")
    admin.click("Hal")
    admin.click("Send the list")

    hal.click("Your list")
    expect hal.texts(css(".letter :is(h3, .outcome)"))
      == ["Identity", "Passport", "Address", "Driving license", "Income", "Bank statement"]
  })
}
