import tasks
import test_tabs { BrowserTab, css }
import server/scenarios { becomes_true, TestClient, wait }
import ../share/corners { Corner, Level }
import ./board { headline, tags, tile }
import ./feeding
import ./history
import ./lid_check { Finding }
import ./main { play }
import ./people { moved_in }

with scenarios

// Reports one corner, from a board that's up to date.
pub fn sees(person: TestClient, corner: Corner, level: Level) {
  shown = person.send(Server.board.status()).corners[Int(corner)]
  var findings: Findings = [none, none, none, none]
  findings[Int(corner)] = Finding {
    level,
    closings: shown.closings,
    last_report_at: shown.meal?.sighting?.seen_at,
  }

  person.send(Server.checking.report(findings))
}

pub fn feeds(person: TestClient, corner: Corner, half_cups: Int = 4, scraps: Str = "") {
  person.send(Server.feeding.record(corner, half_cups, scraps))
}

fn drawn_level(tab: BrowserTab, corner: Corner) -> Text {
  tab.attribute(css("[data-corner={corner.name}] .soil"), "data-level") else ""
}

test "a full bin stays closed for weeks, until a lid check finds food gone" with test_tabs {
  play(() => {
    (ann, bo) = (moved_in("Ann"), moved_in("Bo"))
    for corner in [Corner.front_left, :back_right, :front_right, :back_left] {
      feeds(ann, corner)
      wait(24h)
    }

    wait(24h * 20)
    tab = bo.open_tab("/")
    expect headline(tab) == "No, they're still eating"
    tab.click("Lift the lid and check")
    tab.click("Back left: Gone")
    tab.click("Front right: Gone")
    tab.click("Front left: Partly eaten")
    tab.click("Save what I saw")
    expect tab.address() == "/"
    expect tags(tab) == ["Open", "Has food", "Feed next", "Partly eaten"]
    expect Corner.all.map(corner => drawn_level(tab, corner))
      == ["gone", "untouched", "gone", "partly_eaten"]
    expect tile(tab, :front_left)
      == ["2 cups", "Fed by Ann, 3 weeks ago", "Bo saw it partly eaten, now"]
    expect tile(tab, :back_left) == ["Fed by Ann, 3 weeks ago", "Bo saw it gone, now"]
  })
}

test "a corner that's fed while someone is choosing isn't reopened" with test_tabs {
  play(() => {
    (ann, tab) = (moved_in("Ann"), moved_in("Bo").open_tab("/check"))
    tab.click("Back left: Gone")
    feeds(ann, :back_left)
    expect becomes_true(5s, () => tab.has_text(css("main"), "new food here since you chose"))
    expect tab.attribute("Back left: Gone", "aria-pressed") == "false"
    wait(1s)
    tab.click("Save what I saw")
    expect tab.has_text(css("main"), "The back left corner has new food since you looked.")
    tab.click("Back left: Untouched")
    tab.click("Save what I saw")
    expect tags(tab)[0] == "Untouched"
  })
}

test "a gone that's saved late doesn't reopen a corner where food has been seen since"
    with test_tabs {
  play(() => {
    (ann, bo) = (moved_in("Ann"), moved_in("Bo"))
    feeds(ann, :back_left)
    tab = ann.open_tab("/check")
    tab.click("Back left: Gone")
    sees(bo, :back_left, :untouched)
    wait(5s)
    tab.click("Save what I saw")
    expect bo.send(Server.board.status()).corners[0].availability is :closed
  })
}

test "food that's reported late doesn't come back once it has been seen gone" with test_tabs {
  play(() => {
    (ann, bo) = (moved_in("Ann"), moved_in("Bo"))
    feeds(ann, :back_left)
    tab = ann.open_tab("/check")
    tab.click("Back left: Partly eaten")
    tab.hide()
    sees(bo, :back_left, :gone)
    wait(each(5m, 2h))
    tab.show()
    wait(5s)
    tab.click("Save what I saw")
    expect bo.send(Server.history.feedings()).map(row => row.level) == [some(:gone)]
  })
}

test "a choice is only taken back if a newer report disagrees with it" with test_tabs {
  (chosen, newer) = (Level.all[each(0..3)], Level.all[each(0..3)])
  play(() => {
    (ann, bo) = (moved_in("Ann"), moved_in("Bo"))
    feeds(ann, :back_left)
    sees(ann, :back_left, :untouched)
    (tab, choice) = (ann.open_tab("/check"), "Back left: {chosen.title}")
    tab.click(choice)
    sees(bo, :back_left, newer)
    wait(5s)
    expect tab.attribute(choice, "aria-pressed") == "{chosen == newer}"
    expect tab.has_text(css("main"), "seen something else here") == (chosen != newer)
    tab.click("Save what I saw")
    if chosen != newer {
      expect tab.has_text(css("main"), "has been reported {newer.label} since you looked.")
      tab.click(choice)
      tab.click("Save what I saw")
    }

    expect tab.address() == "/" and drawn_level(tab, :back_left) == chosen.name
  })
}

test "a choice that's out of date can be left out, and the others saved" with test_tabs {
  play(() => {
    (ann, bo) = (moved_in("Ann"), moved_in("Bo"))
    feeds(ann, :back_left)
    feeds(ann, :back_right)
    tab = ann.open_tab("/check")
    tab.click("Back left: Gone")
    tab.click("Back right: Gone")
    sees(bo, :back_left, :partly_eaten)
    wait(5s)
    tab.click("Leave it out: back left")
    tab.click("Save what I saw")
    expect tags(tab)[..2] == ["Partly eaten", "Open"]
  })
}

test "of two who disagree at once, one is saved and the other is told" {
  play(() => {
    simulate(only: [], () => {
      (house, levels) = (["Ann", "Bo"].map(moved_in), [Level.gone, Level.partly_eaten])
      feeds(house[0], :back_left)
      replies = tasks.map_index(2, i => {
        finding = Finding { level: levels[i], closings: 1 }
        house[i].post_call(Server.checking.report([finding, none, none, none]))
      })

      expect replies.count(reply => reply.status() == 200) == 1
      saved = house[0].send(Server.board.status()).corners[0].level
      expect saved == levels[if replies[0].status() == 200 { 0 } else { 1 }]
    })
  })
}

test "a report that arrives after the next feeding saves nothing, in any corner" {
  play(() => {
    (ann, bo) = (moved_in("Ann"), moved_in("Bo"))
    feeds(ann, :back_left)
    feeds(ann, :back_right)
    gone = Finding { level: :gone, closings: 1 }
    sees(ann, :back_right, :gone)
    feeds(ann, :back_right)
    expect bo.send(Server.checking.report([gone, gone, none, none])) fails e and e.kind is :invalid
    corners = bo.send(Server.board.status()).corners
    expect corners[0].availability is :closed and corners[1].availability is :closed
  })
}

test "a gone that races a new feeding never reopens it" {
  play(() => {
    simulate(only: [], () => {
      (ann, bo) = (moved_in("Ann"), moved_in("Bo"))
      gone = Server.checking.report([Finding { level: :gone, closings: 0 }, none, none, none])
      _ = tasks.map_index(2, i => match i {
        0 => ann.post_call(Server.feeding.record(:back_left, 2, ""))
        else => bo.post_call(gone)
      })

      expect bo.send(Server.board.status()).corners[0].availability is :closed
    })
  })
}

test "food that nobody recorded closes its corner" with test_tabs {
  play(() => {
    bo = moved_in("Bo")
    sees(bo, :back_left, :partly_eaten)
    tab = bo.open_tab("/")
    expect tags(tab) == ["Partly eaten", "Feed next", "Open", "Open"]
    expect tile(tab, :back_left) == ["Some food", "Found by Bo, now", "Bo saw it partly eaten, now"]
  })
}

test "a choice can be taken back, and an empty check is refused" with test_tabs {
  play(() => {
    tab = moved_in("Bo").open_tab("/check")
    tab.click("Back left: Untouched")
    wait(1s)
    tab.click("Back left: Untouched")
    tab.click("Save what I saw")
    expect tab.is_visible("Say what you saw in at least one corner.")
  })
}

// Says that the back left is untouched, and not which food that is.
fn sees_some_food(person: TestClient) {
  shown = person.send(Server.board.status()).corners[0]
  last_report_at = shown.meal?.sighting?.seen_at
  finding = Finding { level: :untouched, closings: shown.closings, last_report_at }
  _ = person.post_call(Server.checking.report([finding, none, none, none]))
}

test "food that's seen hours after a gone isn't taken for new food unasked" {
  play(() => {
    ann = moved_in("Ann")
    feeds(ann, :back_left, 20)
    wait(48h)
    sees(ann, :back_left, :gone)
    wait(2h)
    sees_some_food(ann)
    expect ann.send(Server.history.feedings()).map(row => row.was_found) == [false]
  })
}

test "food that's seen minutes after a gone isn't taken for the earlier feeding unasked" {
  play(() => {
    ann = moved_in("Ann")
    feeds(ann, :back_left, 8)
    wait(24h * 12)
    sees(ann, :back_left, :gone)
    wait(20m)
    sees_some_food(ann)
    expect ann.send(Server.history.feedings()).map(row => row.days_taken) == [some(12)]
  })
}
