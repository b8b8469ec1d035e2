// Scenes run the real main on a simulated network, disk and clock.
import test_tabs { css, open_tab }
import server/scenarios { kill, start, wait }
import ./account
import ./helpers { advice, feeds, headline, history_rows, joined, sign_in_by_form, signed_in, tags }

// Starts the server and runs a scene.
pub fn play(scene: fn()) {
  play_with(["ADMIN_EMAIL=keeper@example.com", "ADMIN_PASSWORD=a-password"], scene)
}

fn play_with(settings: [Text], scene: fn()) {
  mail_settings: List<Text> = [
    "SMTP={scenarios.mail_relay_address("smtp")}",
    "MAIL_FROM=app@example.com",
    "SITE_URL=https://app.example",
  ]

  scenarios.run(main, settings: (settings + mail_settings).map(it => it[..]), scene)
}

test "on a server with no keeper, the first to join is told so, and isn't made one"
    with scenarios, test_tabs {
  play_with([], () => {
    expect joined("ann").open_tab("/").has_text(css("main"), "This bin has no keeper yet")
  })
}

test "what that page says about adding a keeper works, even for whoever runs the server"
    with scenarios, test_tabs {
  (name, is_new_address) = each(("ann", false), ("kim", true))
  play_with([], () => {
    tab = joined("ann").open_tab("/")
    advice = tab.texts(css("main p")).join(" ")
    tab.close()
    kill()
    start(["ADMIN_EMAIL={name}@example.com", "ADMIN_PASSWORD=a-password"])
    expect signed_in(name).send(Server.account.profile()).is_keeper == is_new_address
    expect advice.contains("an address that has no account here")
  })
}

test "the first feeding and lid check go as README.md says" with scenarios, test_tabs {
  play_with(["ADMIN_EMAIL=you@example.com", "ADMIN_PASSWORD=feed-the-worms"], () => {
    tab = open_tab("/")
    sign_in_by_form(tab, "you", "feed-the-worms")
    expect headline(tab) == "Yes, they're hungry!"
    expect advice(tab) == "Bury about 1 cup in the back left corner."
    tab.click("Claim the back left corner")
    tab.type("Cups buried", "2 cups")
    tab.click("I buried 2 cups")
    expect headline(tab) == "Not really, they're well fed" and tags(tab)[0] == "Has food"
    tab.click("Lid check")
    tab.click("Back left: Gone")
    tab.click("Save what I saw")
    expect tags(tab)[0] == "Open" and advice(tab) == "Bury about 2 cups in the back right corner."
    tab.click("History")
    expect history_rows(tab) == ["Mar 1, 2027 Back left Keeper 2 cups Gone within a day"]
  })
}

// Each field that edits something that's saved. `opener` is a button that shows it.
data SavedField { address: Text, opener: Text = "", target: Text, unsaved: Text }

fn saved_fields() -> List<SavedField> {
  [
    SavedField { address: "/keeper", target: "The least", unsaved: "3 cups" },
    SavedField { address: "/keeper", target: "The most", unsaved: "4 cups" },
    SavedField { address: "/keeper", target: "Lingering: days since it was fed", unsaved: "7" },
    SavedField { address: "/keeper", target: "Unchecked: days since anyone looked", unsaved: "7" },
    SavedField { address: "/account", target: "Name", unsaved: "Kim" },
    SavedField {
      address: "/history",
      opener: "Correct the amount in the back left",
      target: css("dialog select"),
      unsaved: "9 cups",
    },
  ]
}

type Return = reload | back | forward | link | address | new_tab

test "a screen that someone comes back to shows what's saved, and not what they typed"
    with scenarios, test_tabs {
  set_time_limit(120s)
  (field, way) = (saved_fields()[each(0..6)], Return.all[each(0..6)])
  delay = each(0s, 5s)
  play(() => {
    keeper = signed_in("keeper")
    feeds(keeper, :back_left)
    link = css(".shell > header a[href='{field.address}']")
    var tab = keeper.open_tab("/")
    tab.click(link)
    if field.opener != "" { tab.click(field.opener) }
    saved = (tab.value(field.target), tab.texts(css("main")))
    tab.type(field.target, field.unsaved)
    wait(delay)
    match way {
      :reload => tab.reload()
      :back => {
        if field.opener == "" { tab.click("Board") } else { tab.visit("/") }
        tab.back()
      }
      :forward => {
        tab.back()
        tab.forward()
      }
      :link => {
        tab.back()
        tab.click(link)
      }
      :address => tab.visit(field.address)
      :new_tab => {
        tab.close()
        tab = keeper.open_tab(field.address)
      }
    }

    wait(5s)
    if field.opener != "" { tab.click(field.opener) }
    expect (tab.value(field.target), tab.texts(css("main"))) == saved
    expect not tab.has_text(css("body"), "put back")
  })
}
