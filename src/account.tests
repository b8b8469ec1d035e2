import test_tabs { browser_only, css, open_tab }
import server/scenarios { anonymous, checkpoint }
import ./helpers { joined, mailed_code, post_join, sign_in_by_form, signed_in }
import ./main { play }

test "signing in takes the right password, which its owner can change" with scenarios, test_tabs {
  play(() => {
    (_, tab) = (joined("ann"), open_tab("/"))
    sign_in_by_form(tab, "ann", "a-wrong-one")
    expect tab.is_visible("Those details don't match an account.")
    sign_in_by_form(tab, "ann", "a-password")
    tab.visit("/account")
    tab.type("Current password", "a-password")
    tab.type("New password", "another-password")
    tab.click("Change password")
    expect tab.is_visible("Your password has been changed.")
  })
}

test "nobody joins without the code that was mailed to their address" with scenarios {
  play(() => {
    since = checkpoint()
    _ = post_join("ann", none)
    code = if anyone_may_join { mailed_code("ann", since) } else { "" }
    refusal = if anyone_may_join { "That code is wrong" } else { "You need an invitation" }
    expect post_join("bo", code).contains(refusal)
    expect anonymous().send(Server.account.sign_in("bo@example.com", "a-password")) fails _
  })
}

test "people choose the name that their housemates see" with scenarios, test_tabs {
  play(() => {
    keeper = signed_in("keeper")
    tab = keeper.open_tab("/account")
    tab.type("Name", "Kim")
    tab.click("Save name")
    expect keeper.send(Server.account.profile()).name == "Kim"
  })
}

test "the form for one's name lines up with the one for a password" with scenarios, test_tabs {
  browser_only()
  set_time_limit(2m)
  play(() => {
    tab = signed_in("keeper").open_tab("/account")
    for width in [375, 700, 1200] {
      tab.resize(width, 740)
      [name, password] = tab.bounding_boxes(css("main form")) else panic("there are two")
      expect (name.x, name.width) == (password.x, password.width)
    }
  })
}
