import json
import test_tabs { BrowserTab, css }
import ../rules/backup
import ../rules/saves { Save }
import ../visits { new_island, open_code, visit }
import ../rules/island { Island }

with test_tabs

const places = ["Garden", "Barrel", "Jetty", "Herbarium", "Chart"]

const warning = "Your island isn’t being saved. Storage may be full or blocked, so save a copy before you close or reload this page."

fn warnings_on(tab: BrowserTab) -> List<Text> { tab.texts(css(".unsaved p")) }

test "every screen warns for as long as the latest move isn't saved" {
  set_time_limit(120s)
  tab = visit(new_island())
  tab.set_storage_full(true)
  open_code(tab, "SPEM-3925-594J-3PA9")
  tab.click("Close")
  for _ in 0..3 { tab.click("Sleep") }
  for place in places {
    tab.click(place)
    expect warnings_on(tab) == [warning] and tab.texts(css(".day")) == ["Day 4"]
  }

  tab.click("Save a copy")
  copied = backup.read(tab.downloads()[0].text()) else panic("it's a whole copy")
  expect copied.day == 4 and copied.tin == [3] and warnings_on(tab) == [warning]

  tab.set_storage_full(false)
  tab.click("Sleep")
  expect warnings_on(tab).is_empty()
  tab.reload()
  expect tab.texts(css(".day")) == ["Day 5"] and tab.is_visible("Sow No. 4")

  tab.set_storage_full(true)
  open_code(tab, "SKG7-72K4-2DHM-X2MX")
  tab.click("Close")
  expect warnings_on(tab) == [warning]
}

type Step = fill_storage | make_room | sleep | sow | post_pollen | cancel_leaving

// `here` follows the moves that are made on the page.
fn take_step(tab: BrowserTab, edit here: Island, step: Step) {
  match step {
    :fill_storage | :make_room => tab.set_storage_full(step == :fill_storage)
    :sleep => {
      tab.click("Sleep")
      here.sleep()
    }
    :sow => {
      here.sow(here.empty_bed() else return, 0)
      tab.click("Sow No. 1")
    }
    :post_pollen => {
      for label in ["Bed 1: Veined Orchid Round", "Post pollen from No. 1", "Close"] {
        tab.click(label)
      }

      _ = here.post_pollen(0)
    }
    :cancel_leaving => for label in [
      "How to play",
      "Leave this island for good",
      "Cancel",
      "Close",
    ] {
      tab.click(label)
    }
  }
}

test "whatever is done, the page warns just when a reload would lose something" (steps: [Step; 8]) {
  set_time_limit(120s)
  var here = new_island()
  tab = visit(here)
  for step in steps {
    take_step(tab, edit here, step)
    saved = json.try_decode<Save>(tab.stored(:unsent, "seed-barrel") else "")?.island
    expect warnings_on(tab).size == if saved == here { 0 } else { 1 }
  }
}
