import test_tabs { BrowserTab, css }
import ../rules/samples { flame, kettles_list, new_island, parcel_of }
import ../visits { click_each, open_code, visit }

with test_tabs

// The island also has to refuse the list as its own.
fn forms_asked_for(tab: BrowserTab) -> List<Text> {
  tab.click("Ask a friend")
  (forms, written) = (tab.texts(css(".asking .form")), tab.texts(css(".code.written"))[0])
  tab.click("Close")
  open_code(tab, written)
  expect tab.has_text(css("#refusal"), "your own island’s want list")
  forms
}

test "the barrel and the herbarium give a want list's code and link" {
  tab = visit(new_island())
  tab.click(each("Barrel", "Herbarium"))
  tab.click("Ask a friend")
  expect tab.texts(css(".list-heading h3, .list-heading p"))
    == ["Far Kettle Skerry", "Asked for 27 forms on day 1"]

  expect tab.texts(css(".code.written")) == [kettles_list]
  tab.click("Copy code")
  expect tab.copied() == kettles_list
  tab.click("Copy link")
  expect (tab.copied() else "").ends_with("/#{kettles_list}")
}

test "a list leaves out what the island carries or has pressed, and regains what it loses" {
  set_time_limit(120s)
  tab = visit(new_island())
  tab.click("Barrel")
  first = forms_asked_for(tab)
  expect first.size == 27 and first.has("Kelp leaf") and not first.has("Tendril leaf")
  open_code(tab, flame)
  tab.click("Close")
  second = forms_asked_for(tab)
  expect second.size == 19
  click_each(tab, ["Garden", "Sow No. 4", "Sleep", "Water bed 4", "Sleep"])
  click_each(tab, ["Bed 4: Freckled Coral Flame", "Dig up", "Dig up anyway", "Herbarium"])

  third = forms_asked_for(tab)
  expect third.size == 22
  expect third.filter(form => not second.has(form))
    == ["Peacock marking", "Compass crown", "Whiskers eye"]
}

test "an island with every gene has nothing to ask for, and gets no code" {
  var here = new_island()
  for pair in ["01 ", "23 ", "45 "] { _ = here.open(parcel_of(:seed, pair.repeat(6), [0])) }
  tab = visit(here)
  click_each(tab, ["Herbarium", "Ask a friend"])
  expect tab.has_text(css(".asking"), "There’s nothing to ask for.")
  expect tab.count(css(".asking .code, .asking .row")) == 0
}
