import test_tabs { BrowserTab, css, open_blank_tab, wait }
import ./rules/samples { flame, save_from_day_5 }
import ./visits { leave, save_text_in, storage_key }

with test_tabs

fn visit_with(older: Str, is_full: Bool = false) -> BrowserTab {
  tab = open_blank_tab()
  tab.store(:local, storage_key, older)
  tab.set_storage_full(is_full)
  tab.visit("/")
  tab
}

test "an older page's save is carried over whole" {
  set_time_limit(120s)
  tab = visit_with(save_from_day_5)
  expect save_text_in(tab) == save_from_day_5 and tab.stored(:local, storage_key) is none
  expect tab.texts(css("h1, .day, .tally")) == ["Far Kettle Skerry", "Day 5", "8 of 36 forms"]
  expect tab.is_visible("Bed 4: Veined Coral Round") and tab.is_visible("Sow bed 5")
  expect tab.texts(css(".seeds h2 small")) == ["3 seeds"]
  tab.click("Barrel")
  expect tab.texts(css(".logbook td .code"))[1..] == [flame]
}

test "an island that's been left doesn't come back, even if an older page saves it again" {
  set_time_limit(120s)
  tab = visit_with(save_from_day_5)
  leave(tab)
  if each(false, true) { tab.store(:local, storage_key, save_from_day_5) }
  tab.reload()
  wait(5s)
  name = tab.texts(css(".landfall h2"))[0]
  tab.click("Settle here")
  tab.reload()
  expect tab.texts(css("h1, .day")) == [name, "Day 1"]
}

test "an older save that can't be moved is played where it is, and moved when it can be" {
  tab = visit_with(save_from_day_5, is_full: true)
  expect tab.texts(css(".day")) == ["Day 5"] and tab.stored(:local, storage_key) == save_from_day_5
  tab.set_storage_full(false)
  tab.click("Sleep")
  tab.reload()
  expect tab.texts(css(".day")) == ["Day 6"] and tab.stored(:local, storage_key) is none
}

test "an older save that can't be read is reported, and kept" {
  tab = visit_with("\{broken")
  expect tab.has_text(css(".alert"), "can’t be read")
  tab.click("Settle here")
  expect tab.stored(:unsent, "{storage_key}.unread") == "\{broken"
}
