// Every helper that more than one test file uses. The one exception is `play`, which starts the
// server, and is in main.tests because only that file can call `main`.
import calls { Edit, Seen }
import test_tabs { BrowserTab, css }
import server/scenarios {
  anonymous, as_user, becomes_true, checkpoint, Checkpoint, last_as_reply, Reply, TestClient, wait,
}
import ../share/corners { Corner, Food, Level }
import ../share/cups { Range, WeeklyAmount }
import ../share/joining { anyone_may_join }
import ../share/signs { no_signs, Sign }
import ./account
import ./bin { Feeding, Patch, Sighting }
import ./board { ShownPause }
import ./checking
import ./feeding
import ./keeping { ReportNumber, ShownRange }
import ./lid_check { Finding, Findings }
import ./people
import ./reset
import ./roles { Role }

// ## People

// The settings in `play` add a keeper, who is `signed_in("keeper")`.
pub fn signed_in(name: Str) -> TestClient {
  signing_in = Server.account.sign_in("{name}@example.com", "a-password")
  as_user(name).with_login(anonymous().post_call(signing_in))
}

pub fn moved_in(name: Str) -> TestClient { invited(name).0 }

// Returns someone whom the keeper has invited, and their account's id.
pub fn invited(name: Str, role: Role = :housemate) -> (TestClient, Text) {
  (keeper, since) = (signed_in("keeper"), checkpoint())
  keeper.send(Server.people.invite(name, "{name.lower_ascii()}@example.com", role))
  anonymous().send(Server.reset.set_password(mailed_code(name, since), "a-password"))
  (signed_in(name), id_of(keeper, name))
}

pub fn id_of(keeper: TestClient, name: Str) -> Text {
  everyone = keeper.send(Server.people.list())
  copy (everyone.first_where(it => it.email == "{name.lower_ascii()}@example.com")
    else panic("not listed")).id
}

// Someone who has joined is still waiting to be let in.
pub fn joined(name: Str) -> TestClient {
  if not anyone_may_join { return invited(name, :waiting).0 }
  since = checkpoint()
  _ = post_join(name, none)
  as_user(name).with_login(post_join(name, mailed_code(name, since)))
}

pub fn post_join(name: Str, code: Text?) -> Reply {
  anonymous().post_call(Server.account.join(name, "{name}@example.com", "a-password", code))
}

// Returns the code in the newest mail to them, which starts with that or with a link that ends in
// it.
pub fn mailed_code(name: Str, since: Checkpoint) -> Text {
  to_them: Text = "MAIL {name.lower_ascii()}@example.com"
  expect becomes_true(20s, () => not since.outgoing_calls(to_them).is_empty())
  line = copy last_as_reply(since.outgoing_calls(to_them)).body.lines()[0]
  Text(line.cut('#').1 else line)
}

pub fn join_by_form(tab: BrowserTab, name: Str) {
  if not anyone_may_join {
    _ = invited(name, :waiting)
    return sign_in_by_form(tab, name, "a-password")
  }

  tab.click("Create an account")
  tab.type("Email", "{name}@example.com")
  tab.type("Name", name)
  tab.type("Password", "a-password")
  since = checkpoint()
  tab.click("Join")
  tab.type("Code", mailed_code(name, since))
  tab.click("Join")
}

pub fn sign_in_by_form(tab: BrowserTab, name: Str, password: Str) {
  tab.type("Email", "{name}@example.com")
  tab.type("Password", password)
  tab.click("Sign in")
}

// ## What people do
// `Server.FILE.NAME(…)` makes the call that the page would. A client's `send` sends it and returns
// the result, or fails as it would on the page. `post_call` returns the whole reply.

pub fn feeds(
  person: TestClient,
  corner: Corner,
  half_cups: Int = 4,
  scraps: Str = "",
  days_ago: Int = 0,
) {
  person.send(Server.feeding.record(corner, half_cups, scraps, days_ago))
}

// Reports one corner, from a board that's up to date.
pub fn sees(person: TestClient, corner: Corner, level: Level, food: Food? = none) {
  shown = person.send(Server.board.status()).corners[Int(corner)]
  var findings: Findings = [none, none, none, none]
  findings[Int(corner)] = Finding {
    level,
    closings: shown.closings,
    last_report_at: shown.feeding?.sighting?.seen_at,
    food,
  }

  person.send(Server.checking.report(findings))
}

pub fn notices(person: TestClient, sign: Sign) {
  var signs = no_signs
  signs[Int(sign)] = true
  person.send(Server.checking.report([none, none, none, none], signs))
}

pub fn sets_range(keeper: TestClient, least: WeeklyAmount, most: WeeklyAmount? = none) {
  _ = keeper.send(Server.keeping.set_range(range_edit(keeper, Range { least, most })))
}

// An edit that begins from the range as it is now.
pub fn range_edit(keeper: TestClient, range: Range) -> Edit<ShownRange> {
  shown = keeper.send(Server.keeping.overview()).range
  Edit.of(shown, ShownRange { ..shown, range })
}

pub fn seen_pause(keeper: TestClient) -> Seen<ShownPause> {
  Seen.of(keeper.send(Server.keeping.overview()).pause else panic("there's no pause"))
}

pub fn pauses_for(length: Duration) {
  keeper = signed_in("keeper")
  keeper.send(Server.keeping.call_pause("Too wet"))
  wait(length)
  keeper.send(Server.keeping.lift_pause(seen_pause(keeper)))
}

pub fn clearing(keeper: TestClient, sign: Sign) -> calls.ExportCall<()> {
  listed = keeper.send(Server.keeping.overview()).troubles
  shown = listed.first_where(it => it.sign == sign) else panic("it isn't open")
  Server.keeping.clear_sign(Seen.of(ReportNumber { sign, reports: shown.reports }))
}

// ## What the page shows

pub fn headline(tab: BrowserTab) -> Text { tab.texts(css("h1")).join(" ") }

pub fn advice(tab: BrowserTab) -> Text { tab.texts(css(".lead")).join(" ") }

// A week's food, what's still in the bin, and the room.
pub fn figures(tab: BrowserTab) -> List<Text> { tab.texts(css(".appetite dd")) }

// What the board says has changed its figures.
pub fn reasons(tab: BrowserTab) -> List<Text> { tab.texts(css(".reason")) }

// The tag on each corner, clockwise from the back left.
pub fn tags(tab: BrowserTab) -> List<Text> { tab.texts(css(".corner .tag")) }

// The lines that are written on one corner.
pub fn tile(tab: BrowserTab, corner: Corner) -> List<Text> {
  tab.texts(css("[data-corner={corner.name}] p"))
}

pub fn drawn_level(tab: BrowserTab, corner: Corner) -> Text {
  tab.attribute(css("[data-corner={corner.name}] .soil"), "data-level") else ""
}

// Each open sign, with who last reported it and when.
pub fn troubles(tab: BrowserTab) -> List<Text> {
  (signs, reports) = (tab.texts(css(".trouble strong")), tab.texts(css(".trouble small")))
  List.filled_by(signs.size, i => "{signs[i]}: {reports[i].cut_text(" · ").0}")
}

// What each entry says, newest first, on the board or in the diary.
pub fn diary_lines(tab: BrowserTab) -> List<Text> { tab.texts(css(".diary p")) }

pub fn history_rows(tab: BrowserTab) -> List<Text> { tab.texts(css("tbody tr")) }

// The chart's numbers for "buried" or for "finished", oldest first. An empty week has none.
pub fn chart_numbers(tab: BrowserTab, kind: Str) -> List<Text> {
  tab.texts(css(".bar.{kind} span"))
}

// Whether all of it shows, between the top bar and whatever is below.
pub fn is_in_view(tab: BrowserTab, target: Str, bottom: F64) -> Bool {
  (box, bar) = (tab.bounding_box(target), tab.bounding_box(css(".shell > header")))
  bar.y + bar.height <= box.y and box.y + box.height <= bottom
}

// ## Plain values, for tests that start no server

pub fn day(number: Int) -> Moment { Moment.epoch() + 24h * number }

// A patch that Ann fed on that day, and that Bo has since seen at that level.
pub fn fed_on(number: Int, level: Level) -> Patch {
  sighting = Sighting { level, reporter_id: "bo", seen_at: day(number + 1) }
  Patch {
    feeding: Feeding { number: 1, feeder_id: "ann", buried_at: day(number), amount: 4, sighting },
  }
}
