import test_tabs { BrowserTab, css, in_row, open_tab }
import ../rules/isles { Isle }
import ../rules/samples {
  flame, gannet, list_from, new_island, otter, parcel_in, parcel_of, wild_3,
}
import ../visits {
  click_each, forms_that_are, open_code, open_list_from, post_and_close, postables_on, restore,
  save_a_copy, save_text_in, tally_of, visit,
}

with test_tabs

test "with no friend chosen, the barrel lists pollen, the tin and wild seed, with its gold marks" {
  tab = visit(new_island())
  open_code(tab, flame)
  tab.click("Close")
  expect postables_on(tab)
    == ["pollen 1", "pollen 2", "pollen 3", "seed 4", "seed 1", "seed 2", "seed 3"]
  expect tab.texts(css(".outgoing .label.new")).has("New: Flame petal")
  expect post_and_close(tab, "Post seed No. 3") == wild_3 and postables_on(tab).has("seed 3")
}

test "posting an answer marks its forms for that friend alone, and that lasts" {
  set_time_limit(120s)
  tab = visit(new_island())
  open_list_from(tab, gannet())
  expect postables_on(tab) == ["seed 3", "pollen 3", "seed 1", "seed 2", "pollen 1", "pollen 2"]
  expect tab.texts(css(".outgoing .label"))[..6] == [
    "Shows Heart petal", "Shows Orchid color", "Shows Veined marking", "Shows Wheel crown",
    "Shows Button eye", "Hides Tendril leaf",
  ]
  expect tab.count(css(".outgoing .label.new, .outgoing .label.hides")) == 0
  expect post_and_close(tab, "Post seed No. 3") == wild_3
  expect postables_on(tab) == ["seed 1", "seed 2", "pollen 1", "pollen 2"]
  tab.click(css(".sent .form:last-child button"))
  expect tab.copied() == wild_3
  open_list_from(tab, otter())
  expect_both_lists(tab)
  tab.reload()
  expect_both_lists(tab)

  phone = open_tab("/", browser: "phone")
  restore(phone, save_a_copy(tab).body)
  expect_both_lists(phone)
}

fn expect_both_lists(tab: BrowserTab) {
  tab.click("Barrel")
  tab.type("Friend", "Little Gannet Isle")
  expect tab.texts(css(".sent .code")) == List.filled_by(6, _ => "{wild_3}")
  expect forms_that_are(tab, "ready") == ["Round petal", "Coral color"]
  tab.type("Friend", "Misty Otter Rest")
  expect forms_that_are(tab, "sent").is_empty()
  expect forms_that_are(tab, "ready") == ["Round petal", "Coral color", "Button eye", "Fern leaf"]
}

test "marks outlast the same list, but not a later one, which shuts out the earlier" {
  set_time_limit(120s)
  tab = visit(new_island())
  open_list_from(tab, gannet())
  for label in ["Post seed No. 3", "Post seed No. 1"] { _ = post_and_close(tab, label) }
  tab.type("Friend", "None chosen (1 pinned)")
  saved = save_text_in(tab)
  open_list_from(tab, gannet())
  expect tally_of(tab) == [7, 1, 0, 19] and save_text_in(tab) == saved

  var later = gannet()
  _ = later.open(parcel_in(wild_3))
  later.sleep()
  open_list_from(tab, later)
  expect tally_of(tab) == [0, 2, 0, 19]
  expect forms_that_are(tab, "ready") == ["Round petal", "Coral color"]
  open_list_from(tab, gannet())
  expect tab.texts(css("#refusal")) == [
    "This list is from day 1, which is earlier than the one that’s pinned for Little Gannet Isle, from day 2.",
  ]

  tab.click("Take down")
  expect tab.count(css("#refusal p")) == 0
  tab.click("Open")
  expect tally_of(tab) == [0, 8, 0, 19] and tab.count(css(".logbook .code")) == 2
}

test "an answer warns of an only source, and marks nothing unless it's posted" {
  set_time_limit(120s)
  tab = visit(new_island())
  open_code(tab, flame)
  tab.click("Close")
  open_list_from(tab, gannet())
  expect postables_on(tab)[0] == "seed 4"
  expect tab.count(in_row("Freckled Coral Flame", css(".label.wanted"))) == 8
  tab.click("Post seed No. 4")
  expect tab.has_text(css("dialog.confirm"), "It’s the island’s only source of Flame petal")
  tab.click("Cancel")
  expect tally_of(tab) == [0, 14, 0, 13]
  tab.click("Post seed No. 4")
  _ = post_and_close(tab, "Post it anyway")
  expect tally_of(tab) == [8, 6, 0, 13]
}

test "posting from a passport marks nothing, even with a friend chosen" {
  tab = visit(new_island())
  open_list_from(tab, gannet())
  click_each(tab, ["Garden", "Passport No. 3"])
  expect post_and_close(tab, each("Post seed No. 3", "Post pollen from No. 3")).size == 19
  tab.click("Barrel")
  expect tally_of(tab) == [0, 8, 0, 19]
}

test "the barrel fits a phone, with 30 lists pinned and the longest codes on one" {
  set_time_limit(120s)
  var here = new_island()
  for pair in ["01 ", "01 ", "23 ", "23 ", "45 "] {
    _ = here.open(parcel_of(:seed, pair.repeat(6), [1, 2, 3, 4, 5, 6 + here.tin.size]))
  }

  for i in 1..30 { _ = here.pin(list_from(Island(Isle.numbered(i * 997)))) }
  tab = visit(here)
  tab.resize(390, 800)
  open_list_from(tab, Island(Isle { first: 16, middle: 30, last: 19 }))
  expect tab.count(css(".pinboard option")) == 31
  expect tab.value("Friend") == "Crooked Mermaid Landing"
  for step in ["Pack a bundle", css(".packing .primary")] {
    tab.click(step)
    expect not tab.overflows_horizontally(css("dialog"))
  }

  tab.click("Close")
  expect tab.texts(css(".sent .code")).any(written => written.size == 38)
  expect not tab.overflows_horizontally(css("html"))
  expect not tab.overflows_horizontally(css(".pinboard"))
  tab.click("Ask a friend")
  expect not tab.overflows_horizontally(css("dialog"))

  tab.reload()
  tab.click("Barrel")
  for friend in ["None chosen (30 pinned)", "Crooked Mermaid Landing"] {
    tab.type("Friend", friend)
    field = tab.bounding_box("A friend’s code")
    expect field.y >= 0.0 and field.y + field.height <= 800.0
    expect not tab.overflows_horizontally(css("html"))
  }
}
