import test_tabs { css }
import ../rules/samples { new_island, parcel_of }
import ../visits { visit }

with test_tabs

// The pollen of No. 3 on Far Kettle Skerry, worked out apart from this program.
const pollen_code = "P7G7-72K2-244J-3UMW"

test "posted pollen has a code to copy, and a link" {
  tab = visit(new_island())
  tab.click("Barrel")
  tab.click("Post pollen from No. 3")
  expect tab.texts(css(".code.written")) == [pollen_code]
  expect tab.texts(css(".postcard h3")) == ["Veined Orchid Heart"]
  tab.click("Copy code")
  expect tab.copied() == pollen_code and tab.is_visible("The code is copied.")
  tab.click("Copy link")
  link = tab.copied() else ""
  expect link.starts_with("http") and link.ends_with("/#{pollen_code}")
}

test "a seed that's posted leaves the tin, after a warning if it's the only one of its kind" {
  var here = new_island()
  _ = here.open(parcel_of(:seed, "55 44 22 22 00 22", [0]))
  tab = visit(here)
  tab.click("Passport No. 4")
  tab.click("Post seed No. 4")
  tab.click("Cancel")
  expect tab.texts(css(".seeds h2 small")) == ["1 seed"]
  tab.click("Post seed No. 4")
  tab.click("Post it anyway")
  expect tab.texts(css(".seeds h2 small")) == ["0 seeds"]
  expect tab.texts(css(".postcard .stamp .middle")) == ["Gannet", "Kettle"]
}
