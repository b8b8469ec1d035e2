import test_tabs { css }
import server/scenarios
import ./account { signed_in }
import ./main { play }

test "a new bin has four open corners, and starts at the back left" with scenarios, test_tabs {
  play(() => {
    tab = signed_in("keeper").open_tab("/")
    expect tab.texts(css("h1")) == ["Feed the back left corner"]
    expect tab.count(css("main li"), showing: "open") == 4
  })
}
