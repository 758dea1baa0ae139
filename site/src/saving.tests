// Nothing that a player has written or heard may be lost.
import json
import test_tabs { css }
import ./players { hear, join }
import ./rules/climb { Report }
import ./rules/helpers { mark }

with test_tabs

test "a tab that missed another's report doesn't save over it" {
  tab = join("north")
  missed: List<Report> = [Report { from: :south, mark: mark("C4", 1) }]
  tab.store(:local, "log/silenthorn42/north", json.encode(missed), is_heard: false)
  hear(tab, "D4 is 3, feather")
  tab.reload()
  expect tab.texts(css(".turn li")) == ["C4 is 1, otter", "D4 is 3, feather"]
}
