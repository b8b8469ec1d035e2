// The form in which a holder says what they buried.
import test_tabs { browser_only, BrowserTab, css }
import server/scenarios { becomes_true, TestClient, wait }
import ../share/corners { Corner }
import ./diary
import ./feeding
import ./helpers {
  diary_lines, feeds, figures, headline, history_rows, is_in_view, moved_in, pauses_for, sees,
  sets_range, signed_in, tags, tile,
}
import ./history
import ./main { play }

with scenarios

const when = "When did you bury it?"
const scraps = "What was it? (optional)"

fn chosen_time(tab: BrowserTab) -> Text { tab.texts(css("form label option:checked")).join(" ") }

// The amount, the date and the scraps that the form has.
fn entered(tab: BrowserTab) -> List<Text> {
  tab.texts(css(".verdict form button.primary")) + [chosen_time(tab), tab.value(scraps)]
}

// Changes every field, and gives the page time to store them.
fn fill_in(tab: BrowserTab) {
  tab.type("Cups buried", "3 cups")
  tab.type(when, "4 days ago")
  tab.type(scraps, "kale")
  wait(5s)
}

// ## The amount

test "the amount goes down to half a cup, and no further" with test_tabs {
  play(() => {
    tab = moved_in("Ann").open_tab("/")
    tab.click("Claim the back left corner")
    tab.click("Half a cup less")
    expect tab.is_enabled("I buried ½ cup") and tab.is_disabled("Half a cup less")
  })
}

test "any amount from half a cup to 20 can be picked directly, and then stepped" with test_tabs {
  (picked, step, buried) = each(
    ("4 cups", "", "4 cups"),
    ("½ cup", "Half a cup more", "1 cup"),
    ("20 cups", "Half a cup less", "19½ cups"),
  )
  play(() => {
    tab = moved_in("Ann").open_tab("/")
    tab.click("Claim the back left corner")
    expect tab.count(css(".stepper option")) == 40 and tab.value("Cups buried") == "2"
    tab.type("Cups buried", picked)
    if step != "" { tab.click(step) }
    expect tab.texts(css(".stepper option:checked")) == [buried]
    tab.click("I buried {buried}")
    expect tile(tab, :back_left)[0] == buried
  })
}

test "an open form only drops its suggestion once that would go past the most" with test_tabs {
  (bos_amount, picked, expected) =
    each((8, "", "6 cups"), (9, "", "1½ cups"), (9, "7 cups", "7 cups"))
  play(() => {
    sets_range(signed_in("keeper"), 12, 20)
    tab = moved_in("Ann").open_tab("/")
    tab.click("Claim the back left corner")
    if picked != "" { tab.type("Cups buried", picked) }
    feeds(moved_in("Bo"), :back_right, bos_amount)
    wait(5s)
    expect tab.texts(css(".stepper option:checked")) == [expected]
    expect tab.has_text(css(".verdict"), "The suggestion is down from 6 cups to 1½ cups")
      == (bos_amount == 9)
    tab.click("I buried {expected}")
    expect tile(tab, :back_left)[0] == expected
  })
}

test "an open form keeps its amount when the food behind that turns out to have been taken out"
    with test_tabs {
  play(() => {
    ann = moved_in("Ann")
    feeds(ann, :back_left, 40)
    wait(24h * 3)
    sees(ann, :back_left, :gone)
    tab = ann.open_tab("/")
    tab.click("Claim the back right corner")
    expect tab.is_visible("I buried 20 cups")
    sees(signed_in("keeper"), :back_left, :taken_out)
    expect becomes_true(5s, () => figures(tab) == ["1 cup", "0 cups", "1 cup"])
    expect tab.is_visible("I buried 20 cups")
  })
}

// ## The date

test "a housemate records scraps from four days ago, and every screen goes by that" with test_tabs {
  play(() => {
    tab = moved_in("Ann").open_tab("/")
    tab.click("Claim the back left corner")
    expect chosen_time(tab) == "Just now"
    expect tab.texts(css("form label option")).join(", ")
      == "Just now, 1 day ago, 2 days ago, 3 days ago, 4 days ago, 5 days ago, 6 days ago, 7 days ago"
    tab.type("Cups buried", "3 cups")
    tab.type(when, "4 days ago")
    tab.click("I buried 3 cups")
    expect tags(tab) == ["Has food", "Feed next", "Open", "Open"]
    expect tile(tab, :back_left) == ["3 cups", "Fed by Ann, 4 days ago"]
    expect diary_lines(tab) == ["Ann buried 3 cups in the back left, 4 days earlier"]
    expect tab.texts(css(".diary small")) == ["Mar 1, 2027, 9:00 AM · now"]
    tab.click("Claim the back right corner")
    expect chosen_time(tab) == "Just now"
    tab.click("Lid check")
    expect tile(tab, :back_left) == ["3 cups", "Fed by Ann, 4 days ago"]
    tab.click("History")
    expect history_rows(tab) == ["Feb 25, 2027 Back left Ann 3 cups Not checked yet"]
    tab.close()

    for (delay, badges) in [
      (0s, "Unchecked"),
      (24h * 6 - 1m, "Unchecked"),
      (1m, "Lingering Unchecked"),
    ] {
      wait(delay)
      round = signed_in("keeper").open_tab("/keeper")
      expect round.texts(css(".watched .badge")).join(" ") == badges
      round.close()
    }
  })
}

test "the days are counted from when it's saved, and not from when the form appeared"
    with test_tabs {
  play(() => {
    ann = moved_in("Ann")
    tab = ann.open_tab("/")
    tab.click("Claim the back left corner")
    tab.type(when, "2 days ago")
    wait(2h)
    tab.set_network(each(:ok, :lost_reply(1)))
    tab.click("I buried 1 cup")
    wait(45s)
    [entry] = ann.send(Server.diary.latest()) else panic("there's one entry")
    expect ann.send(Server.history.feedings()).map(row => row.buried_at) == [entry.time - 48h]
  })
}

// ## What a form keeps

test "a refused date is explained, and the form keeps what was entered" with test_tabs {
  (chosen, refusal) = each(
    ("4 days ago", "The back left corner was still closed 4 days ago. Choose a later time."),
    (
      "2 days ago",
      "Feeding was paused 2 days ago. Choose another time, or report the food in a lid check.",
    ),
  )
  play(() => {
    ann = moved_in("Ann")
    feeds(ann, :back_left)
    sees(ann, :back_left, :gone)
    wait(12h)
    pauses_for(24h)
    wait(36h)
    tab = ann.open_tab("/")
    tab.click("Claim back left instead")
    tab.type("Cups buried", "3 cups")
    tab.type(when, chosen)
    tab.type(scraps, "kale")
    tab.click("I buried 3 cups")
    expect tab.texts(css(".verdict .field-error")) == [refusal]
    expect chosen_time(tab) == chosen and tags(tab)[0] == "Yours"

    tab.type(when, "1 day ago")
    tab.click("I buried 3 cups")
    expect tile(tab, :back_left) == ["3 cups of kale", "Fed by Ann, 1 day ago"]
  })
}

test "scraps of over 80 characters are refused, and the form keeps its amount" with test_tabs {
  play(() => {
    tab = moved_in("Ann").open_tab("/")
    tab.click("Claim the back left corner")
    tab.type("Cups buried", "3 cups")
    tab.type(scraps, "k".repeat(81))
    tab.click("I buried 3 cups")
    expect tab.texts(css(".verdict .field-error"))
      == ["Describe the scraps in up to 80 characters."]
    expect entered(tab) == ["I buried 3 cups", "Just now", "k".repeat(81)]
    tab.type(scraps, "k".repeat(80))
    tab.click("I buried 3 cups")
    expect tile(tab, :back_left)[0] == "3 cups of {"k".repeat(80)}"
  })
}

test "a claim that merely lapses keeps what was entered" with test_tabs {
  play(() => {
    tab = moved_in("Ann").open_tab("/")
    tab.click("Claim the back left corner")
    fill_in(tab)
    wait(31m)
    expect headline(tab) == "Did you feed the back left corner?"
    expect entered(tab) == ["I buried 3 cups", "4 days ago", "kale"]
  })
}

test "a reload puts the amount back to the one that's suggested, and the date to just now"
    with test_tabs {
  has_filled_all = each(false, true)
  play(() => {
    tab = moved_in("Ann").open_tab("/")
    tab.click("Claim the back left corner")
    if has_filled_all { fill_in(tab) } else { tab.type("Cups buried", "4 cups") }
    wait(5s)
    tab.reload()
    wait(5s)
    expect tab.is_visible("I buried 1 cup") and tab.value("Cups buried") == "2"
    expect chosen_time(tab) == "Just now"
  })
}

// ## How a new claim's form starts

test "a new form starts afresh if the last claim ended in this tab" with test_tabs {
  (presses, suggested) = each<(List<Text>, Text)>(
    (["Never mind", "Claim the back left corner"], "1 cup"),
    (["Claim front left instead"], "1 cup"),
    (["I buried 3 cups", "Claim the back right corner"], "½ cup"),
  )
  play(() => {
    tab = moved_in("Ann").open_tab("/")
    tab.click("Claim the back left corner")
    fill_in(tab)
    for button in presses { tab.click(button) }
    wait(5s)
    expect entered(tab) == ["I buried {suggested}", "Just now", ""]
  })
}

type Ending = let_go | fed | paused | overruled | lapsed | moved_on
type Absence = in_view | hidden | offline | back | hidden_then_back | link | reloaded | closed

// How Ann's claim on the back left gives way to her next, and where her tab is meanwhile.
data Handover { ending: Ending, absence: Absence, next: Corner = :back_left, days_later: Int = 0 }

fn handovers() -> List<Handover> {
  Ending.all.flat_map(ending => Absence.all.map(absence => Handover { ending, absence })) + [
    Handover { ending: :fed, absence: :back, next: :back_right },
    Handover { ending: :fed, absence: :hidden, days_later: 6 },
    Handover { ending: :fed, absence: :hidden_then_back, days_later: 6 },
  ]
}

// Ends Ann's claim on the back left, and leaves that corner free.
fn end_claim(ann: TestClient, ending: Ending) {
  match ending {
    :let_go => ann.send(Server.feeding.release_corner(:back_left))
    :fed => feeds(ann, :back_left, 6, days_ago: 4)
    :paused => pauses_for(1s)
    :overruled => sees(ann, :back_left, :untouched, :earlier)
    :lapsed => wait(31m)
    :moved_on => ann.send(Server.feeding.claim_corner(:front_left))
  }

  sees(ann, :back_left, :gone)
}

test "a new form starts afresh if the last claim ended elsewhere, whatever the tab was doing"
    with test_tabs {
  set_time_limit(120s)
  Handover { ending, absence, next, days_later } = each(handovers())
  play(() => {
    ann = moved_in("Ann")
    feeds(ann, :back_left, 2)
    sees(ann, :back_left, :gone)
    wait(24h * 5)
    var tab = ann.open_tab("/")
    tab.click("Claim back left instead")
    fill_in(tab)
    if absence is :back | :hidden_then_back | :link { tab.click("History") }
    match absence {
      :in_view | :back | :link => {}
      :hidden | :hidden_then_back | :reloaded => tab.hide()
      :offline => tab.set_network(:offline)
      :closed => tab.close()
    }

    end_claim(ann, ending)
    wait(24h * days_later)
    sets_range(signed_in("keeper"), 14)
    ann.send(Server.feeding.claim_corner(next))
    match absence {
      :in_view | :back => {}
      :hidden | :hidden_then_back => tab.show()
      :reloaded => tab.reload()
      :offline => tab.set_network(:ok)
      :link => tab.click("Board")
      :closed => tab = ann.open_tab("/")
    }

    if absence is :back | :hidden_then_back { tab.back() }

    // A tab that was offline takes longer to catch up.
    afresh: List<Text> = ["I buried 7 cups", "Just now", ""]
    wait(5s)
    expect absence is :offline or entered(tab) == afresh
    wait(35s)
    expect entered(tab) == afresh
  })
}

// ## On a phone

test "on a phone, the feeding form's button and its refusal are in view" with test_tabs {
  browser_only()
  set_time_limit(2m)
  height = each(640, 740)
  play(() => {
    pauses_for(25h)
    wait(1h)
    tab = moved_in("Ann").open_tab("/")
    tab.resize(360, height)
    tab.click("Claim the back left corner")
    bottom = tab.bounding_box(css(".shell nav")).y
    expect is_in_view(tab, "I buried 1 cup", bottom)
    tab.type(when, "1 day ago")
    tab.click("I buried 1 cup")
    expect is_in_view(tab, css(".field-error"), bottom)
    expect not tab.overflows_horizontally(css("html"))
  })
}
