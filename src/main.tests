// Scenes run the real main on a simulated network, disk and clock.
import test_tabs { css }
import server/scenarios { kill, start }
import ./account { joined, signed_in }

// Starts the server and runs a scene.
pub fn play(scene: fn()) {
  play_with(["ADMIN_EMAIL=keeper@example.com", "ADMIN_PASSWORD=a-password"], scene)
}

fn play_with(settings: [Text], scene: fn()) {
  mail_settings: List<Text> = [
    "SMTP={scenarios.mail_relay_address("smtp")}",
    "MAIL_FROM=app@example.com",
    "SITE_URL=https://app.example",
  ]

  scenarios.run(main, settings: (settings + mail_settings).map(it => it[..]), scene)
}

test "on a server with no keeper, the first to join is told so, and isn't made one"
    with scenarios, test_tabs {
  play_with([], () => {
    expect joined("ann").open_tab("/").has_text(css("main"), "This bin has no keeper yet")
  })
}

test "what that page says about adding a keeper works, even for whoever runs the server"
    with scenarios, test_tabs {
  (name, is_new_address) = each(("ann", false), ("kim", true))
  play_with([], () => {
    tab = joined("ann").open_tab("/")
    advice = tab.texts(css("main p")).join(" ")
    tab.close()
    kill()
    start(["ADMIN_EMAIL={name}@example.com", "ADMIN_PASSWORD=a-password"])
    expect signed_in(name).send(Server.account.profile()).is_keeper == is_new_address
    expect advice.contains("an address that has no account here")
  })
}
