// Helpers that read the board as a person would, and the board's own tests.
import test_tabs { BrowserTab, css }
import server/scenarios
import ./main { play }
import ./people { moved_in }

pub fn headline(tab: BrowserTab) -> Text { tab.texts(css("h1")).join(" ") }

// The tag on each corner, clockwise from the back left.
pub fn tags(tab: BrowserTab) -> List<Text> { tab.texts(css(".corner .tag")) }

// The lines that are written on one corner.
pub fn tile(tab: BrowserTab, corner: Corner) -> List<Text> {
  tab.texts(css("[data-corner={corner.name}] p"))
}

test "a new bin is hungry, and starts at the back left" with scenarios, test_tabs {
  play(() => {
    tab = moved_in("Ann").open_tab("/")
    expect headline(tab) == "Yes, they're hungry!"
    expect tab.texts(css(".corner h2")) == ["Back left", "Back right", "Front right", "Front left"]
    expect tags(tab) == ["Feed next", "Open", "Open", "Open"]
  })
}
