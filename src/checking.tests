// Lid checks. Food in an open corner is in which_food.tests, and “taken out” in taken_out.tests.
import tasks
import test_tabs { browser_only, css }
import server/scenarios { becomes_true, kill, start, TestClient, wait }
import ../share/corners { Corner, Food, Level }
import ./board
import ./diary
import ./feeding
import ./helpers {
  diary_lines, drawn_level, feeds, figures, headline, is_in_view, moved_in, notices, sees,
  signed_in, tags, tile, troubles,
}
import ./history
import ./lid_check { Finding }
import ./main { play }

with scenarios

// ## What a check does

test "a full bin stays closed for weeks, until a lid check finds food gone" with test_tabs {
  play(() => {
    (ann, bo) = (moved_in("Ann"), moved_in("Bo"))
    for corner in [Corner.front_left, :back_right, :front_right, :back_left] {
      feeds(ann, corner)
      wait(24h)
    }

    wait(24h * 20)
    tab = bo.open_tab("/")
    expect headline(tab) == "No, they're still eating"
    tab.click("Lift the lid and check")
    tab.click("Back left: Gone")
    tab.click("Front right: Gone")
    tab.click("Front left: Partly eaten")
    tab.click("Save what I saw")
    expect tab.address() == "/"
    expect tags(tab) == ["Open", "Has food", "Feed next", "Partly eaten"]
    expect Corner.all.map(corner => drawn_level(tab, corner))
      == ["gone", "untouched", "gone", "partly_eaten"]
    expect tile(tab, :front_left)
      == ["2 cups", "Fed by Ann, 24 days ago", "Bo saw it partly eaten, now"]
    expect tile(tab, :back_left) == ["Fed by Ann, 21 days ago", "Bo saw it gone, now"]
  })
}

test "food that nobody recorded closes its corner" with test_tabs {
  play(() => {
    bo = moved_in("Bo")
    sees(bo, :back_left, :partly_eaten)
    tab = bo.open_tab("/")
    expect tags(tab) == ["Partly eaten", "Feed next", "Open", "Open"]
    expect tile(tab, :back_left) == ["Some food", "Found by Bo, now", "Bo saw it partly eaten, now"]
  })
}

test "the keeper's round says who found food that nobody recorded" with test_tabs {
  play(() => {
    sees(moved_in("Bo"), :front_left, :partly_eaten)
    wait(5h)
    tab = signed_in("keeper").open_tab("/keeper")
    expect tab.texts(css(".watched p"))
      == ["Some food, found by Bo under a day ago.", "Bo saw it partly eaten under a day ago."]
    tab.click("Board")
    expect figures(tab) == ["1 cup", "½ cup", "½ cup"]
  })
}

test "a check names someone else who holds a corner, and a gone there leaves their claim"
    with test_tabs {
  play(() => {
    (ann, bo) = (moved_in("Ann"), moved_in("Bo"))
    ann.send(Server.feeding.claim_corner(:back_right))
    expect tile(ann.open_tab("/check"), :back_right) == ["Never fed"]
    tab = bo.open_tab("/check")
    expect tile(tab, :back_right) == ["Never fed", "Ann is about to feed here."]
    tab.click("Back right: Gone")
    tab.click("Save what I saw")
    expect diary_lines(tab) == ["Bo checked the bin: back right gone"]
    expect tags(tab) == ["Feed next", "Claimed by Ann", "Open", "Open"]
  })
}

test "a choice can be taken back, and an empty check is refused" with test_tabs {
  play(() => {
    tab = moved_in("Bo").open_tab("/check")
    tab.click("Back left: Untouched")
    wait(1s)
    tab.click("Back left: Untouched")
    tab.click("Save what I saw")
    expect tab.is_visible("Say what you saw in at least one corner, or tick a sign of trouble.")
  })
}

test "a check that's refused saves none of its corners or its signs" {
  play(() => {
    ann = moved_in("Ann")
    feeds(ann, :back_left)
    (before, entries) = (ann.send(Server.board.status()), ann.send(Server.diary.latest()))
    taken = Finding { level: :taken_out, closings: 1 }
    findings: Findings = [taken, Finding { ..taken, closings: 0 }, none, none]
    expect ann.send(Server.checking.report(findings, [false, false, true])) fails e
      and e.message == "The back right corner has no food to take out, so leave that one out."
    expect ann.send(Server.board.status()) == before and ann.send(Server.diary.latest()) == entries
  })
}

// ## A choice that's saved late

test "a corner that's fed while someone is choosing isn't reopened" with test_tabs {
  play(() => {
    (ann, tab) = (moved_in("Ann"), moved_in("Bo").open_tab("/check"))
    tab.click("Back left: Gone")
    feeds(ann, :back_left)
    expect becomes_true(5s, () => tab.has_text(css("main"), "new food here since you chose"))
    expect tab.attribute("Back left: Gone", "aria-pressed") == "false"
    wait(1s)
    tab.click("Save what I saw")
    expect tab.has_text(css("main"), "The back left corner has new food since you looked.")
    tab.click("Back left: Untouched")
    tab.click("Save what I saw")
    expect tags(tab)[0] == "Untouched"
  })
}

test "a gone that's saved late doesn't reopen a corner where food has been seen since"
    with test_tabs {
  play(() => {
    (ann, bo) = (moved_in("Ann"), moved_in("Bo"))
    feeds(ann, :back_left)
    tab = ann.open_tab("/check")
    tab.click("Back left: Gone")
    sees(bo, :back_left, :untouched)
    wait(5s)
    tab.click("Save what I saw")
    expect bo.send(Server.board.status()).corners[0].availability is :closed
  })
}

test "food that's reported late doesn't come back once it has been seen gone" with test_tabs {
  play(() => {
    (ann, bo) = (moved_in("Ann"), moved_in("Bo"))
    feeds(ann, :back_left)
    tab = ann.open_tab("/check")
    tab.click("Back left: Partly eaten")
    tab.hide()
    sees(bo, :back_left, :gone)
    wait(each(5m, 2h))
    tab.show()
    wait(5s)
    tab.click("Save what I saw")
    expect bo.send(Server.history.feedings()).map(row => row.level) == [some(:gone)]
  })
}

test "a choice is only taken back if a newer report disagrees with it" with test_tabs {
  (chosen, newer) = (Level.all[each(0..3)], Level.all[each(0..4)])
  play(() => {
    (ann, bo) = (moved_in("Ann"), moved_in("Bo"))
    feeds(ann, :back_left)
    sees(ann, :back_left, :untouched)
    (tab, choice) = (ann.open_tab("/check"), "Back left: {chosen.title}")
    tab.click(choice)
    sees(bo, :back_left, newer)
    wait(5s)
    expect tab.attribute(choice, "aria-pressed") == "{chosen == newer}"
    expect tab.has_text(css("main"), "seen something else here") == (chosen != newer)
    tab.click("Save what I saw")
    if chosen != newer {
      expect tab.has_text(css("main"), "has been reported {newer.label} since you looked.")
      tab.click(choice)
      if chosen.has_food() and not newer.has_food() { tab.click("Back left: Earlier food") }
      tab.click("Save what I saw")
    }

    saved = if chosen is :gone and newer is :taken_out { newer } else { chosen }
    expect tab.address() == "/" and drawn_level(tab, :back_left) == saved.name
  })
}

test "a choice that's out of date can be left out, and the others saved" with test_tabs {
  play(() => {
    (ann, bo) = (moved_in("Ann"), moved_in("Bo"))
    feeds(ann, :back_left)
    feeds(ann, :back_right)
    tab = ann.open_tab("/check")
    tab.click("Back left: Gone")
    tab.click("Back right: Gone")
    sees(bo, :back_left, :partly_eaten)
    wait(5s)
    tab.click("Leave it out: back left")
    tab.click("Save what I saw")
    expect tags(tab)[..2] == ["Partly eaten", "Open"]
  })
}

test "a report that arrives after the next feeding saves nothing, in any corner" {
  play(() => {
    (ann, bo) = (moved_in("Ann"), moved_in("Bo"))
    feeds(ann, :back_left)
    feeds(ann, :back_right)
    gone = Finding { level: :gone, closings: 1 }
    sees(ann, :back_right, :gone)
    feeds(ann, :back_right)
    expect bo.send(Server.checking.report([gone, gone, none, none])) fails e and e.kind is :invalid
    corners = bo.send(Server.board.status()).corners
    expect corners[0].availability is :closed and corners[1].availability is :closed
  })
}

// Something that happens in a corner, or is refused there.
type Happening = feeding | report(Level, Food)
type Happenings = List<Happening> where it.size <= 4

fn try_each(person: TestClient, happenings: [Happening]) {
  for happening in happenings {
    _ = match happening {
      :feeding => feeds(person, :back_left)
      :report(level, food) => sees(person, :back_left, level, food)
    } catch e {
      expect e.kind is :invalid
    }
  }
}

test "a late lid check hears of new food just when the history has gained a feeding" (
  before: Happenings,
  meanwhile: Happenings,
) with test_tabs {
  set_time_limit(120s)
  play(() => {
    ann = moved_in("Ann")
    feeds(ann, :back_left)
    try_each(ann, before)
    tab = ann.open_tab("/check")
    tab.click("Back left: Gone")
    feedings = ann.send(Server.history.feedings()).size
    try_each(ann, meanwhile)
    has_gained = ann.send(Server.history.feedings()).size > feedings
    wait(5s)
    expect tab.has_text(css("main"), "new food here") == has_gained
    tab.click("Save what I saw")
    expect tab.has_text(css("main"), "new food since you looked") == has_gained
  })
}

// ## People who act at once

test "of two who disagree at once, one is saved and the other is told" {
  other = each(Level.partly_eaten, Level.taken_out)
  play(() => {
    simulate(only: [], () => {
      (house, levels) = (["Ann", "Bo"].map(moved_in), [Level.gone, other])
      feeds(house[0], :back_left)
      replies = tasks.map_index(2, i => {
        finding = Finding { level: levels[i], closings: 1 }
        house[i].post_call(Server.checking.report([finding, none, none, none]))
      })

      expect replies.count(reply => reply.status() == 200) == 1
      saved = house[0].send(Server.board.status()).corners[0].level
      expect saved == levels[if replies[0].status() == 200 { 0 } else { 1 }]
    })
  })
}

test "a gone that races a new feeding never reopens it" {
  play(() => {
    simulate(only: [], () => {
      (ann, bo) = (moved_in("Ann"), moved_in("Bo"))
      gone = Server.checking.report([Finding { level: :gone, closings: 0 }, none, none, none])
      _ = tasks.map_index(2, i => match i {
        0 => ann.post_call(Server.feeding.record(:back_left, 2, ""))
        else => bo.post_call(gone)
      })

      expect bo.send(Server.board.status()).corners[0].availability is :closed
    })
  })
}

// ## Signs of trouble

test "signs alone make a check, and outlast time, other checks and a restart" with test_tabs {
  play(() => {
    ann = moved_in("Ann")
    tab = ann.open_tab("/check")
    tab.click("Flies")
    tab.click("Too wet")
    tab.click("Save what I saw")
    expect diary_lines(tab) == ["Ann checked the bin: too wet, flies"]
    tab.close()

    wait(24h * 30)
    sees(signed_in("Ann"), :back_left, :gone)
    kill()
    start([])
    for (name, address) in [("Ann", "/"), ("keeper", "/keeper")] {
      expect troubles(signed_in(name).open_tab(address)) == [
        "Too wet: Reported by Ann, Mar 1, 2027, 9:00 AM",
        "Flies: Reported by Ann, Mar 1, 2027, 9:00 AM",
      ]
    }
  })
}

test "a sign that's reported again is shown once, under its latest report" with test_tabs {
  play(() => {
    notices(moved_in("Ann"), :smell)
    wait(2h)
    tab = moved_in("Bo").open_tab("/check")
    expect not tab.is_checked("A bad smell")
    tab.click("A bad smell")
    tab.click("Back left: Untouched")
    tab.click("Save what I saw")
    expect troubles(tab) == ["A bad smell: Reported by Bo, Mar 1, 2027, 11:00 AM"]
    expect diary_lines(tab) == [
      "Bo checked the bin: back left untouched (new food), a bad smell",
      "Ann checked the bin: a bad smell",
    ]
  })
}

test "a reload drops a sign that hasn't been saved" with test_tabs {
  play(() => {
    tab = moved_in("Ann").open_tab("/check")
    tab.click("Flies")
    wait(5s)
    tab.reload()
    expect not tab.is_checked("Flies")
  })
}

// ## On a phone

test "on a phone, the button that saves and its refusal stay in view" with test_tabs {
  browser_only()
  set_time_limit(2m)
  (width, height) = each((360, 640), (844, 390))
  play(() => {
    ann = moved_in("Ann")
    feeds(ann, :back_left, 39, "w".repeat(80))
    sees(ann, :back_left, :gone)
    tab = ann.open_tab("/check")
    tab.resize(width, height)
    bottom = if width < height { tab.bounding_box(css(".shell nav")).y } else { F64(height) }
    expect is_in_view(tab, "Save what I saw", bottom)
    tab.click("Back left: Untouched")
    tab.click("Save what I saw")
    expect not tab.overflows_horizontally(css("html"))
    for distance in [-5000.0, 200.0, 5000.0] {
      tab.scroll_by(css("html"), 0.0, distance)
      expect is_in_view(tab, "Save what I saw", bottom)
      expect is_in_view(tab, css(".form-error"), tab.bounding_box("Save what I saw").y)
    }
  })
}

test "on a phone, the earlier and new food buttons come into view when they're asked for"
    with test_tabs {
  browser_only()
  set_time_limit(2m)
  (width, height) = each((360, 640), (844, 390))
  corner = each(Corner.back_left, Corner.front_right)
  play(() => {
    ann = moved_in("Ann")
    feeds(ann, corner, 39, "w".repeat(80))
    sees(ann, corner, :gone)
    tab = ann.open_tab("/check")
    tab.resize(width, height)
    tab.click("{corner.title}: Untouched")
    answers = Food.all.map(food => "{corner.title}: {food.title}")
    expect answers.all(answer => is_in_view(tab, answer, tab.bounding_box("Save what I saw").y))

    // The refusal asks again.
    tab.scroll_by(css("html"), 0.0, -5000.0)
    tab.click("Save what I saw")
    expect answers.all(answer => is_in_view(tab, answer, tab.bounding_box(css(".form-error")).y))
  })
}
