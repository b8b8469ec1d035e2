// A page that was opened before a deploy goes on calling the new server. These tests spell out the
// names that it uses, where the code now has others.
import server/scenarios
import ./feeding
import ./helpers { feeds, moved_in, notices, sees, signed_in }
import ./main { play }

with scenarios

test "a feeding is still sent as a meal" {
  play(() => {
    ann = moved_in("Ann")
    feeds(ann, :back_left, 5)
    expect ann.post("/_calls/board/status", `{}`).int_at("corners.0.meal.amount") == 5
    round = signed_in("keeper").post("/_calls/keeping/overview", `{}`)
    expect round.int_at("corners.0.meal.amount") == 5
    late = `{"findings":[{"level":"gone","closings":0,"meal_number":0},null,null,null]}`
    expect ann.post("/_calls/checking/report", late).contains("has new food since you looked")
  })
}

test "an overruled claim is still sent as a lost corner" {
  play(() => {
    ann = moved_in("Ann")
    feeds(ann, :back_left)
    sees(ann, :back_left, :gone)
    ann.send(Server.feeding.claim_corner(:back_left))
    sees(ann, :back_left, :untouched, :earlier)
    expect ann.post("/_calls/board/status", `{}`).text_at("lost_corner") == "back_left"
  })
}

test "a feeding and a lid check are still sent in each of their forms" {
  play(() => {
    ann = moved_in("Ann")
    feeds(ann, :back_left, 4, "kale")
    feeds(ann, :back_right, 5, "tea", days_ago: 2)
    sees(ann, :back_left, :gone)
    notices(ann, :wet)
    latest = ann.post("/_calls/diary/latest", `{}`)
    expect [3, 2, 1, 0].map(i => latest.json_at("{i}.event")) == [
      `{"fed":["back_left",4,"kale"]}`,
      `{"fed_earlier":["back_right",5,"tea",2]}`,
      `{"looked":[{"level":"gone"},null,null,null]}`,
      `{"saw_trouble":[[null,null,null,null],[false,true,false]]}`,
    ]
  })
}
