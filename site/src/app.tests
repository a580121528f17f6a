import test_tabs { css, open_tab }
import ./rules/samples { flame, new_island, parcel_of }
import ./visits {
  click_each, leave_and_settle_again, open_code, save_of, second_tab, storage_key, store_save,
  visit,
}

with test_tabs

test "a player sails on to another island, settles, and is still there after a reload" {
  tab = open_tab("/")
  first = tab.texts(css(".landfall h2"))
  tab.click("Sail on")
  second = tab.texts(css(".landfall h2"))
  expect second != first and tab.count(css(".wild-plants .portrait")) == 3
  tab.click("Settle here")
  tab.reload()
  expect tab.texts(css("h1")) == second
}

test "the first swap in README.md goes as it says" {
  set_time_limit(120s)
  tab = open_tab("/")
  for _ in 0..each(0, 1, 2) { tab.click("Sail on") }
  tab.click("Settle here")
  open_code(tab, flame)
  expect tab.texts(css(".postcard .eyebrow, .postcard h3"))
    == ["seed from Far Kettle Skerry", "Freckled Coral Flame"]
  click_each(tab, ["To the garden", "Sow No. 4", "Sleep", "Water bed 4", "Sleep"])
  expect tab.has_text(css(".toast"), "Pressed for the herbarium")
  click_each(tab, ["Bed 4: Freckled Coral Flame", "Post pollen from No. 4"])
  expect tab.texts(css(".code.written"))[0].starts_with("PPEM-3925-254J")
  tab.click("Copy link")

  friend = visit(new_island(), browser: "theirs")
  open_code(friend, tab.copied() else "")
  expect friend.texts(css("dialog h2, .postcard h3"))
    == ["There’s a jar of pollen for you", "Freckled Coral Flame"]
}

test "a save that can't be read is reported, and kept" {
  tab = open_tab("/")
  expect tab.count(css(".alert")) == 0
  store_save(tab, "\{broken")
  tab.reload()
  expect tab.has_text(css(".alert"), "can’t be read")
  tab.click("Settle here")
  expect tab.stored(:unsent, "{storage_key}.unread") == "\{broken"
}

test "every screen fits a phone" {
  set_time_limit(120s)
  tab = open_tab("/#PPPP-PPPZ-ZZ22-2223-2323-224J-3ZZZ-322")
  tab.resize(360, 740)
  expect not tab.overflows_horizontally(css("html"))
  tab.click("Settle here")
  tab.click("Open")
  expect not tab.overflows_horizontally(css("dialog"))
  tab.click("Close")
  for place in ["Garden", "Barrel", "Jetty", "Herbarium", "Chart"] {
    tab.click(place)
    expect not tab.overflows_horizontally(css("html"))
  }
}

test "nothing panics under random clicks, typing and reloads" {
  set_time_limit(120s)
  var here = new_island()
  _ = here.open(parcel_of(:pollen, "15 35 04 25 13 04", [0, 1]))
  _ = here.open(parcel_of(:seed, "05 15 25 35 45 55", [2]))
  tab = visit(here)
  tab.run_random_steps(100)
  expect tab.count(css("h1")) == 1
}

test "a code isn't used up if the island can't be saved" {
  tab = visit(new_island())
  tab.set_storage_full(true)
  open_code(tab, flame)
  tab.set_storage_full(false)
  tab.reload()
  open_code(tab, flame)
  expect tab.texts(css(".postcard h3")) == ["Freckled Coral Flame"]
}

test "a popup closes when another tab leaves the island" {
  (first, second) = (visit(new_island()), second_tab())
  first.click("Cross bed 1")
  leave_and_settle_again(second)
  expect first.count(css("dialog")) == 0 and first.texts(css("h1")) == second.texts(css("h1"))
}

test "settling just after another tab has settled keeps that tab's island" {
  tab = open_tab("/")
  expect tab.texts(css(".landfall h2")) != ["Far Kettle Skerry"]
  store_save(tab, save_of(new_island()), is_heard: false)
  tab.click("Settle here")
  expect tab.texts(css("h1")) == ["Far Kettle Skerry"]
  expect open_tab("/").texts(css("h1")) == ["Far Kettle Skerry"]
}

test "an island that sleeps on day 100 is there on day 101" {
  var here = new_island()
  for _ in 1..100 { here.sleep() }
  tab = visit(here)
  tab.click("Sleep")
  expect tab.texts(css("h1, .day")) == ["Far Kettle Skerry", "Day 101"]
  tab.reload()
  expect tab.texts(css("h1, .day")) == ["Far Kettle Skerry", "Day 101"]
}
