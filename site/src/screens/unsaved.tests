import test_tabs { BrowserTab, css }
import ../rules/backup
import ../visits { new_island, open_code, visit }

with test_tabs

const places = ["Garden", "Barrel", "Jetty", "Herbarium", "Chart"]

const warning = "Your island isn’t being saved. Storage may be full or blocked, so save a copy before you close or reload this page."

fn warnings_on(tab: BrowserTab) -> List<Text> { tab.texts(css(".unsaved p")) }

test "every screen warns for as long as the latest move isn't saved" {
  set_time_limit(120s)
  tab = visit(new_island())
  tab.set_storage_full(true)
  open_code(tab, "SPEM-3925-594J-3PA9")
  tab.click("Close")
  for _ in 0..3 { tab.click("Sleep") }
  for place in places {
    tab.click(place)
    expect warnings_on(tab) == [warning] and tab.texts(css(".day")) == ["Day 4"]
  }

  tab.click("Save a copy")
  copied = backup.read(tab.downloads()[0].text()) else panic("it's a whole copy")
  expect copied.day == 4 and copied.tin == [3] and warnings_on(tab) == [warning]

  tab.set_storage_full(false)
  tab.click("Sleep")
  expect warnings_on(tab).is_empty()
  tab.reload()
  expect tab.texts(css(".day")) == ["Day 5"] and tab.is_visible("Sow No. 4")

  tab.set_storage_full(true)
  open_code(tab, "SKG7-72K4-2DHM-X2MX")
  tab.click("Close")
  expect warnings_on(tab) == [warning]
}
