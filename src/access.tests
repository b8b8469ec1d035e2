import server/access_test { Customer }
import server/scenarios { anonymous, TestClient }
import server/two_worlds
import ./checking
import ./feeding
import ./helpers { feeds, invited, joined, moved_in, notices, sees, signed_in }
import ./keeping { ReportNumber }
import ./lid_check { Finding, Findings }
import ./main { play }
import ./people

// This finds each export by itself, and fails if someone can use one that's above their role.
// Housemates all work on the same bin, so it doesn't keep them apart from each other.
test "each route refuses the people that it isn't for" with scenarios {
  set_time_limit(5m)
  access_test.run(play, set_up_users, [:shared("/*")])
}

// This plays a scene twice, changing only a secret, and fails if any route then sends an outsider
// something different.
test "only a keeper can tell what someone's email address is" with scenarios {
  set_time_limit(5m)
  two_worlds.run(play, worlds => {
    (keeper, bo) = (signed_in("keeper"), moved_in("bo"))
    sees(bo, :back_left, :untouched)
    _ = worlds.secretly_either(
      owner: keeper,
      outsiders: [bo, anonymous()],
      () => keeper.post_call(Server.people.invite("Ann", "ann@example.com", :housemate)),
      () => keeper.post_call(Server.people.invite("Ann", "amy@example.com", :housemate)),
    )

    for outsider in [bo, anonymous()] { try_to_clear_flies(outsider) }
  })
}

test "someone who hasn't been let in can't tell what goes on in the bin" with scenarios {
  set_time_limit(5m)
  two_worlds.run(play, worlds => {
    (ann, newcomer) = (moved_in("ann"), joined("mal"))
    _ = worlds.secretly(owner: ann, outsiders: [newcomer, anonymous()], () => {
      sees(ann, :front_left, :untouched)
      notices(ann, :flies)
      ann.post_call(Server.feeding.record(:back_left, 4, "melon"))
    })

    findings: Findings = [Finding { level: :gone, closings: 1 }, none, none, none]
    for outsider in [newcomer, anonymous()] {
      _ = outsider.post_call(Server.checking.report(findings))
      _ = outsider.post_call(Server.feeding.correct_amount(:back_left, 1, calls.Edit.of(4, 5)))
      try_to_clear_flies(outsider)
    }
  })
}

fn try_to_clear_flies(outsider: TestClient) {
  seen = calls.Seen.of(ReportNumber { sign: :flies, reports: 1 })
  _ = outsider.post_call(Server.keeping.clear_sign(seen))
}

// What a newcomer may use follows `except`, so that a route that's added later is refused too.
const only_for_housemates = """
  /_calls/* except /_calls/account/* /_calls/reset/* /_calls/session /_calls/sign_out
  """

// This is called for each of two users, on one server.
fn set_up_users(name: Str) -> Customer {
  (user, newcomer, keeper) = (moved_in(name), joined("new-{name}"), signed_in("keeper"))
  signed_out = moved_in("old-{name}")
  expect signed_out.post("/_calls/sign_out", "").status() == 204
  (leaver, leaver_id) = invited("left-{name}", :keeper)

  // The test can't guess a feeding's number, so this shows it a correction that works.
  corner: Corner = if name == access_test.names[0] { :back_left } else { :back_right }
  feeds(user, corner, 4)
  _ = user.send(Server.feeding.correct_amount(corner, 1, calls.Edit.of(4, 5)))

  Customer {
    people: [user],
    staff: [copy keeper],
    staff_only: ["/_calls/people/*", "/_calls/keeping/*"],
    refused: [(signed_out, "/_calls/account/profile"), (newcomer, only_for_housemates)],
    leavers: [(leaver, keeper.new_call(Server.people.set_disabled(leaver_id, true)))],
  }
}
