// The diary, and the list of its entries that the board also shows.
import avatar { Avatar }
import locale
import widgets/relative_time { RelativeTime }
import ../../share/burial { just_now }
import ../../share/corners { Corner, Look }
import ../../share/cups
import ../../share/events { Event, Looks, SavedEvent }
import ../../share/signs { Sign, Signs }
import ../../src/diary { ShownEntry }
import ./layout { Shell }

view DiaryScreen(before: Text? = none) at "/diary" in Shell {
  live page = await Server.diary.page(before)

  <title>"Diary"</title>
  <main class="flow narrow">
    <h1>"Diary"</h1>
    <DiaryList entries={@page.entries}/>
    <nav class="row">
      if before is not none { <a href="/diary">"Newest"</a> }
      if @page.next is some(next) { <a href="/diary?before={next}" class="end">"Older"</a> }
    </nav>
  </main>
}

pub view DiaryList(entries: [ShownEntry]) {
  if entries.is_empty() {
    <p class="empty">"Feedings, lid checks and pauses will be listed here."</p>
  } else {
    <ul class="list diary">
      for entry in entries {
        <li>
          <Avatar name={entry.author}/>
          <div>
            <p>"{entry.author} {describe(entry.event.to_event())}"</p>
            <small>
              "{locale.date_time(entry.time)} · "
              <RelativeTime at={entry.time} is_past={true}/>
            </small>
          </div>
        </li>
      }
    </ul>
  }
}

fn describe(event: Event) -> Text {
  match event {
    :fed(corner, amount, scraps, days) => {
      when = if days == just_now { "" } else { ", {days.with_noun("day", "days")} earlier" }
      "buried {cups.describe(amount, scraps)} in the {corner.label}{when}"
    }
    :checked(looks, signs) => describe_check(looks, signs)
    :paused(reason) => "paused feeding: “{reason}”"
    :resumed => "lifted the pause"
    :corrected(corner, some(amount)) => "corrected the {corner.label} to {cups.text(amount)}"
    :corrected(corner, none) => "corrected the {corner.label} to an unknown amount"
    :cleared(sign) => "cleared a sign of trouble: {sign.label}"
    :set_range(range) => {
      most = range.most.map(it => "a most of {cups.text(it)}") else "no most"
      "set a week's food to a least of {cups.text(range.least)} and {most}"
    }
  }
}

fn describe_check(looks: Looks, signs: Signs) -> Text {
  seen: List<Text> = Corner.all.filter_map(corner => {
    Look { level, food } = try looks[Int(corner)]
    which = food.map(it => " ({it.label})") else ""
    "{corner.label} {level.label}{which}"
  })

  troubles: List<Text> = Sign.all.filter(sign => signs[Int(sign)]).map(sign => sign.label)
  "checked the bin: {(seen + troubles).join(", ")}"
}

expect describe(SavedEvent.checked([:untouched, none, :gone, :partly_eaten]).to_event())
  == "checked the bin: back left untouched, front right gone, front left partly eaten"
