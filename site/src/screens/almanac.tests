import test_tabs { css, open_tab }
import ../rules/samples { new_island }
import ../visits {
  click_each, leave_and_settle_again, replace_unheard, save_text_in, second_tab, store_save, visit,
}

with test_tabs

test "an island is left only if the player says yes" {
  tab = visit(new_island())
  tab.click("Barrel")
  tab.type("A friend’s code", "SPEM")
  tab.click("How to play")
  tab.click("Leave this island for good")
  tab.click("Cancel")
  expect tab.texts(css("h1")) == ["Far Kettle Skerry"]
  tab.click("Leave this island for good")
  tab.click("Leave")
  expect tab.count(css(".alert")) == 0
  tab.reload()
  expect tab.is_visible("Settle here")
}

test "a yes to leaving one island doesn't erase the next, which another tab has settled" {
  (first, second) = (visit(new_island()), second_tab())
  first.click("How to play")
  first.click("Leave this island for good")
  leave_and_settle_again(second)
  saved = save_text_in(second)
  first.click("Leave")
  expect save_text_in(first) == saved
}

test "nor does it take the player from the barrel, or clear what they've typed" {
  tab = visit(new_island())
  tab.click("Barrel")
  tab.type("A friend’s code", "SPEM")
  click_each(tab, ["How to play", "Leave this island for good"])
  replace_unheard(tab, new_island())
  tab.click("Leave")
  expect tab.value("A friend’s code") == "SPEM"
}

test "a yes to leaving doesn't erase an island that this tab hasn't heard of yet" {
  set_time_limit(120s)
  tab = visit(new_island())
  tab.click("How to play")
  tab.click("Leave this island for good")
  saved = save_from_another_browser()
  store_save(tab, saved, is_heard: false)
  tab.click("Leave")
  expect save_text_in(tab) == saved
}

fn save_from_another_browser() -> Text {
  tab = open_tab("/", browser: "theirs")
  tab.click("Settle here")
  save_text_in(tab) else panic("it has just settled")
}
