import test_tabs { BrowserTab, css, open_tab }
import ../rules/samples { flame, gannet, kettles_list, new_island, otter, parcel_of }
import ../visits {
  click_each, forms_that_are, open_code, open_list_from, save_text_in, tally_of, visit,
}

with test_tabs

fn heading(tab: BrowserTab) -> List<Text> { tab.texts(css(".list-heading h3, .list-heading p")) }

test "a list that's opened or followed is pinned and chosen, and brings nothing else" {
  set_time_limit(120s)
  tab = visit(gannet())
  tab.click("Chart")
  chart = tab.texts(css("main"))
  match each("typed", "touched", "followed") {
    "typed" => open_code(tab, kettles_list)
    "touched" => open_code(tab, "w4j3–222c–hcdh–ggh8–35a.")
    else => {
      tab.visit("/#{kettles_list}")
      tab.click("Open")
    }
  }

  expect heading(tab) == ["Far Kettle Skerry", "Asked for 27 forms on day 1"]
  expect tab.value("Friend") == "Far Kettle Skerry" and tab.value("A friend’s code") == ""
  expect tab.count(css(".pinboard .form .detail")) == 27
  expect not tab.texts(css(".pinboard .form-name")).has("Tendril leaf")
  expect tab.is_visible("Nothing in the log.")
  tab.click("Chart")
  expect tab.texts(css("main")) == chart
  tab.click("Garden")
  expect tab.texts(css(".seeds h2 small")) == ["0 seeds"]
}

test "a list's link waits for a new player, and isn't called a parcel" {
  tab = open_tab("/#{kettles_list}")
  expect tab.has_text(css(".alert"), "A friend has sent you a want list.")
  click_each(tab, ["Settle here", "Open"])
  expect heading(tab)[0] == "Far Kettle Skerry"
}

test "an island's own list is refused, and a mistyped one is proofread" {
  tab = visit(new_island())
  saved = save_text_in(tab)
  open_code(tab, kettles_list)
  expect tab.texts(css("#refusal")) == ["This is your own island’s want list. Send it to a friend."]
  open_code(tab, kettles_list.replace("D", "E"))
  expect tab.texts(css(".proofread mark")) == ["E"]
  expect save_text_in(tab) == saved
}

test "a list from the last day that a code can hold says so, and is pinned once" {
  tab = visit(new_island())
  open_code(tab, "W222-ZZZ2-4222-2222-VWK")
  expect heading(tab) == ["Little Gannet Isle", "Asked for 1 form on day 29791 or later"]
  open_code(tab, "W222-ZZZ2-4222-2222-VWK")
  expect tab.is_visible("That list from Little Gannet Isle is pinned already.")
}

test "each form is ready, not ready or not here" {
  tab = visit(new_island())
  open_list_from(tab, gannet())
  expect forms_that_are(tab, "ready") == [
    "Round petal", "Heart petal", "Coral color", "Orchid color", "Veined marking", "Wheel crown",
    "Button eye", "Tendril leaf",
  ]
  expect tally_of(tab) == [0, 8, 0, 19]
  open_code(tab, flame)
  tab.click("Close")
  expect tally_of(tab) == [0, 14, 0, 13]
  click_each(tab, ["Garden", "Sow No. 4", "Barrel"])
  expect forms_that_are(tab, "not-ready") == [
    "Flame petal", "Peacock marking", "Simple crown", "Starfish eye", "Whiskers eye", "Blade leaf",
  ]
}

test "a form that's only in a jar isn't ready" {
  var here = new_island()
  _ = here.open(parcel_of(:pollen, "55 44 22 22 00 22", [1]))
  tab = visit(here)
  open_list_from(tab, gannet())
  expect forms_that_are(tab, "not-ready") == ["Flame petal"]
}

test "any friend can be chosen, or none, and a list that's taken down is forgotten" {
  tab = visit(new_island())
  for friend in [otter(), gannet()] { open_list_from(tab, friend) }
  expect tab.texts(css(".pinboard option"))
    == ["None chosen (2 pinned)", "Little Gannet Isle", "Misty Otter Rest"]
  tab.type("Friend", "None chosen (2 pinned)")
  expect heading(tab).is_empty()
  tab.type("Friend", "Misty Otter Rest")
  expect heading(tab)[0] == "Misty Otter Rest"
  tab.click("Take down")
  expect heading(tab).is_empty() and tab.value("Friend") == ""
  tab.reload()
  tab.click("Barrel")
  expect tab.texts(css(".pinboard option")) == ["None chosen (1 pinned)", "Little Gannet Isle"]
}
