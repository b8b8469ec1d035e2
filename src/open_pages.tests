// A page that was opened before a deploy goes on calling the new server. These tests spell out the
// names that it uses, where the code now has others.
import server/scenarios
import ./feeding
import ./helpers { feeds, moved_in, sees, signed_in }
import ./main { play }

with scenarios

test "a feeding is still sent as a meal" {
  play(() => {
    ann = moved_in("Ann")
    feeds(ann, :back_left, 5)
    expect ann.post("/_calls/board/status", `{}`).int_at("corners.0.meal.amount") == 5
    round = signed_in("keeper").post("/_calls/keeping/overview", `{}`)
    expect round.int_at("corners.0.meal.amount") == 5
    late = `{"findings":[{"level":"gone","closings":0,"meal_number":0},null,null,null]}`
    expect ann.post("/_calls/checking/report", late).contains("has new food since you looked")
  })
}

test "an overruled claim is still sent as a lost corner" {
  play(() => {
    ann = moved_in("Ann")
    feeds(ann, :back_left)
    sees(ann, :back_left, :gone)
    ann.send(Server.feeding.claim_corner(:back_left))
    sees(ann, :back_left, :untouched, :earlier)
    expect ann.post("/_calls/board/status", `{}`).text_at("lost_corner") == "back_left"
  })
}
