import json
import test_tabs { css, open_tab }
import ../rules/samples { flame, gannet, new_island, save_from_day_5 }
import ../visits {
  click_each, leave, open_code, open_list_from, restore, save_a_copy, save_of, save_text_in,
  second_tab, store_save, visit,
}

with test_tabs

const refusal = "That file isn’t a whole copy of an island, so nothing has changed."

test "a copy is one file, which is named for the island and its day" {
  var here = new_island()
  tab = visit(here)
  tab.click("Sleep")
  here.sleep()
  expect backup.read(save_a_copy(tab).text()) == here
  expect tab.downloads().map(file => file.name) == ["Far Kettle Skerry, day 2.json"]
}

test "a copy is restored on the first screen of another browser, with no question" {
  set_time_limit(120s)
  ours = visit(new_island())
  open_code(ours, flame)
  click_each(ours, ["To the garden", "Cross bed 1", "Use pollen from No. 2", "Sleep", "Jetty"])

  file = save_a_copy(ours)

  phone = open_tab("/", browser: "phone")
  restore(phone, file.body)
  expect phone.count(css("dialog[open]")) == 0
  expect phone.texts(css(".toast")) == ["Restored Far Kettle Skerry on day 2. ×"]
  phone.reload()
  expect phone.texts(css(".day")) == ["Day 2"] and phone.is_visible("Harvest bed 1")
  expect phone.has_text(css(".seeds"), "Freckled Coral Flame")
  phone.click("Jetty")
  expect phone.texts(css(".jetty")) == ours.texts(css(".jetty"))
  open_code(phone, flame)
  expect phone.texts(css("#refusal"))
    == ["You opened this parcel on day 1, and there’s nothing left in it."]
  expect save_a_copy(phone) == file
}

test "a copy from before there were want lists restores, with none" {
  set_time_limit(120s)
  tab = visit(new_island())
  open_list_from(tab, gannet())
  expect tab.count(css(".pinboard .form")) == 27
  tab.click("How to play")
  restore(tab, save_from_day_5)
  tab.click("Restore")
  expect tab.texts(css(".day")) == ["Day 5"]
  expect tab.count(css(".pinboard select, .pinboard .form")) == 0
}

test "restoring over an island asks first, and merges nothing" {
  set_time_limit(120s)
  tab = visit(new_island())
  file = save_a_copy(tab)
  open_code(tab, flame)
  click_each(tab, ["To the garden", "Sleep", "Sleep", "How to play"])
  restore(tab, file.body)
  expect tab.has_text(css("dialog.confirm"), "Replace Far Kettle Skerry on day 3?")
  expect tab.has_text(css("dialog.confirm"), "The copy is of Far Kettle Skerry on day 1.")
  tab.click("Cancel")
  expect tab.texts(css(".day, .seeds h2 small")) == ["Day 3", "1 seed"]
  restore(tab, file.body)
  tab.click("Restore")
  expect tab.texts(css(".day, .seeds h2 small")) == ["Day 1", "0 seeds"]
  tab.click("Barrel")
  expect tab.is_visible("Nothing in the log.")
  open_code(tab, flame)
  tab.click("Close")
  open_code(tab, flame)
  expect tab.has_text(css("#refusal"), "nothing left in it")
  tab.click("Garden")
  expect tab.texts(css(".seeds h2 small")) == ["1 seed"]
}

test "a file that isn't a whole and honest copy is refused, and nothing changes" {
  set_time_limit(120s)
  var here = new_island()
  here.pollinate(0, 1)
  here.sleep()
  seed = here.harvest(0, [0, 0, 0])[0]
  good = backup.write(here)

  // Neither parent has the last form of petal.
  passport = here.passport(seed)
  var forged = copy passport
  forged.genome.pairs[0].hidden = 5
  with_a_new_gene = good.replace(json.encode(passport), json.encode(forged))
  expect with_a_new_gene != good

  tab = visit(here)
  saved = save_text_in(tab)
  tab.click("How to play")
  picture: List<u8> = [0x89, 'P', 'N', 'G', 13, 10, 26, 10, 0, 0, 0, 13]
  texts: List<Text> = ["", good[..good.size / 2], "\{}", "\{\"island\":null}", with_a_new_gene]
  for contents in texts.map(text => concat([text])) + [picture] {
    restore(tab, contents)
    expect tab.texts(css(".bad-copy, .toast")) == [refusal]
    expect tab.count(css("dialog.confirm")) == 0
  }

  tab.reload()
  expect save_text_in(tab) == saved and tab.texts(css(".day")) == ["Day 2"]
}

test "on a phone, five bad files leave one refusal, which goes when a good one is chosen" {
  set_time_limit(120s)
  tab = visit(new_island())
  tab.resize(390, 800)
  tab.click("How to play")
  for attempt in 1..=5 {
    restore(tab, "bad file {attempt}")
    expect tab.texts(css(".bad-copy, .toast")) == [refusal]
    for box in tab.bounding_boxes(css(".almanac .row > *")) { expect box.y + box.height <= 800.0 }
  }

  restore(tab, backup.write(gannet()))
  expect tab.is_visible("Restore") and tab.count(css(".bad-copy, .toast")) == 0
  tab.click("Restore")
  expect tab.texts(css("h1")) == ["Little Gannet Isle"]
}

test "the first screen refuses a bad file too, and How to play doesn't repeat that" {
  tab = open_tab("/")
  restore(tab, "bad file")
  expect tab.texts(css(".bad-copy")) == [refusal]
  click_each(tab, ["Settle here", "How to play"])
  expect tab.count(css(".bad-copy")) == 0
}

test "a refusal of an opened code goes when an earlier copy is restored" {
  set_time_limit(120s)
  tab = visit(new_island())
  open_code(tab, flame)
  tab.click("Close")
  open_code(tab, flame)
  expect tab.has_text(css("#refusal"), "nothing left in it")
  tab.click("How to play")
  restore(tab, backup.write(new_island()))
  tab.click("Restore")
  expect tab.count(css("#refusal p")) == 0
}

test "a yes doesn't carry over to an island that another tab has settled or restored" {
  set_time_limit(120s)
  (first, second) = (visit(new_island()), second_tab())
  first.click("How to play")
  answer = each("Restore", "Leave")
  if answer == "Restore" {
    restore(first, backup.write(gannet()))
  } else {
    first.click("Leave this island for good")
  }

  // The restored island is just like the one that was asked about.
  if each("settles", "restores") == "settles" {
    leave(second)
    second.click("Settle here")
  } else {
    second.click("How to play")
    restore(second, backup.write(new_island()))
    second.click("Restore")
  }

  saved = save_text_in(second)
  first.click(answer)
  expect save_text_in(first) == saved
  if answer == "Restore" {
    expect first.has_text(css(".toast"), "the copy wasn’t restored")
  }
}

test "a yes still holds if another tab has only played on" {
  set_time_limit(120s)
  (first, second) = (visit(new_island()), second_tab())
  first.click("How to play")
  restore(first, backup.write(gannet()))
  second.click("Sleep")
  first.click("Restore")
  for tab in [first, second] {
    expect tab.texts(css("h1, .day")) == ["Little Gannet Isle", "Day 1"]
  }
}

test "the first screen asks too, if another tab has just settled" {
  tab = open_tab("/")
  store_save(tab, save_of(new_island()), is_heard: false)
  restore(tab, backup.write(gannet()))
  expect tab.has_text(css("dialog.confirm"), "Replace Far Kettle Skerry on day 1?")
  tab.click("Cancel")
  expect save_text_in(tab) == save_of(new_island())
}
