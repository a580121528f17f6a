import random
import test_tabs { BrowserTab, css }
import ../rules/backup
import ../rules/samples { flame, new_island }
import ../visits { click_each, leave, open_code, save_text_in, saved_in, second_tab, visit }
import ../rules/island { Island }

with test_tabs

const places = ["Garden", "Barrel", "Jetty", "Herbarium", "Chart"]

const warning = "Your island isn’t being saved. Storage may be full or blocked, so save a copy before you close or reload this page."

fn warnings_on(tab: BrowserTab) -> List<Text> { tab.texts(css(".unsaved p")) }

test "every screen warns for as long as the latest move isn't saved" {
  set_time_limit(120s)
  tab = visit(new_island())
  tab.set_storage_full(true)
  open_code(tab, flame)
  tab.click("Close")
  for _ in 0..3 { tab.click("Sleep") }
  for place in places {
    tab.click(place)
    expect warnings_on(tab) == [warning] and tab.texts(css(".day")) == ["Day 4"]
  }

  tab.click("Save a copy")
  copied = backup.read(tab.downloads()[0].text()) else panic("it's a whole copy")
  expect copied.day == 4 and copied.tin == [3] and warnings_on(tab) == [warning]

  tab.set_storage_full(false)
  tab.click("Sleep")
  expect warnings_on(tab).is_empty()
  tab.reload()
  expect tab.texts(css(".day")) == ["Day 5"] and tab.is_visible("Sow No. 4")

  tab.set_storage_full(true)
  open_code(tab, "SKG7-72K4-2DHM-X2MX")
  tab.click("Close")
  expect warnings_on(tab) == [warning]
}

test "on a phone it covers nothing, has no way to dismiss it, and stays in sight" {
  set_time_limit(120s)
  tab = visit(new_island())
  tab.resize(390, 800)
  tab.set_storage_full(true)
  tab.click("Sow No. 3")
  for place in places {
    tab.click(place)
    tab.press("escape")
    tab.scroll_by(css(".masthead"), 0, 2000)
    (strip, screen) = (tab.bounding_box(css(".unsaved")), tab.bounding_box(css(".frame")))
    expect strip.y == 0.0 and not strip.overlaps(screen)
    expect not tab.overflows_horizontally(css("html, .frame, .unsaved"))
    expect tab.texts(css(".unsaved button")) == ["Save a copy"] and not tab.is_visible("Dismiss")
  }
}

test "a long tin can still be scrolled to its end once the warning has come" {
  set_time_limit(120s)
  var here = new_island()
  for _ in 0..60 {
    here.pollinate(0, 0)
    here.sleep()
    _ = here.harvest(0, [0, 0, 0])
  }

  tab = visit(here)
  tab.resize(390, 800)
  tab.set_storage_full(true)
  tab.click("Sleep")
  expect warnings_on(tab) == [warning] and not tab.is_visible("Sow No. 4")
  tab.scroll_by(css(".masthead"), 0, 100_000)
  expect tab.is_visible("Sow No. 4")
}

test "a popup warns too, and so does the first screen if leaving wasn't saved" {
  tab = visit(new_island())
  tab.set_storage_full(true)
  click_each(tab, ["Passport No. 1", "Post seed No. 1"])
  expect tab.texts(css("dialog .unsaved p")) == [warning]
  tab.click("Close")
  leave(tab)
  expect warnings_on(tab) == [
    "Leaving your island wasn’t saved, so it may be back after a reload. If you settle again, save a copy.",
  ]
}

test "if another tab saves meanwhile, this one keeps its play and its warning, and undoes nothing" {
  set_time_limit(120s)
  (tab, other) = (visit(new_island()), second_tab())
  tab.set_storage_full(true)
  tab.click("Sleep")
  tab.set_storage_full(false)
  other.click("Sow No. 1")
  saved = save_text_in(other)
  tab.click("Sleep")
  expect tab.texts(css(".day")) == ["Day 3"] and warnings_on(tab) == [warning]
  expect save_text_in(tab) == saved and warnings_on(other).is_empty()
}

type Step = fill_storage | make_room | sleep | sow | post_pollen | cancel_leaving

// `here` follows the moves that are made on the page.
fn take_step(tab: BrowserTab, edit here: Island, step: Step) {
  match step {
    :fill_storage | :make_room => tab.set_storage_full(step == :fill_storage)
    :sleep => {
      tab.click("Sleep")
      here.sleep()
    }
    :sow => {
      here.sow(here.empty_bed() else return, 0)
      tab.click("Sow No. 1")
    }
    :post_pollen => {
      click_each(tab, ["Bed 1: Veined Orchid Round", "Post pollen from No. 1", "Close"])

      _ = here.post_pollen(0)
    }
    :cancel_leaving =>
      click_each(tab, ["How to play", "Leave this island for good", "Cancel", "Close"])
  }
}

test "whatever is done, the page warns just when a reload would lose something" {
  set_time_limit(120s)
  var here = new_island(), dice = random.new(each(1, 2, 3))
  tab = visit(here)
  for _ in 0..40 {
    take_step(tab, edit here, Step.all[dice.below(Step.all.size)])
    expect warnings_on(tab).size == if saved_in(tab) == here { 0 } else { 1 }
  }
}
