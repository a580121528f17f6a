import test_tabs { BrowserTab, TestFile }
import ../visits { new_island, visit }

with test_tabs

fn save_a_copy(tab: BrowserTab) -> TestFile {
  tab.click("How to play")
  tab.click("Save a copy")
  tab.click("Close")
  tab.downloads().last() else panic("nothing was downloaded")
}

test "a copy is one file, which is named for the island and its day" {
  var here = new_island()
  tab = visit(here)
  tab.click("Sleep")
  here.sleep()
  expect backup.read(save_a_copy(tab).text()) == here
  expect tab.downloads().map(file => file.name) == ["Far Kettle Skerry, day 2.json"]
}
